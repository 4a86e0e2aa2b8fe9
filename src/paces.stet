// Which paces to search, and in what order.
import ./score { Pace, Score, marked_pace }

// The pace nearer 100 is preferred, and the slower of two that are equally near.
pub spec fn is_preferred(pace: Int, other: Int) -> Bool {
  (pace - 100).abs() < (other - 100).abs() or (pace + other == 200 and pace < other)
}

// Returns the paces in order of preference, without those that give the same tempos as an earlier
// one. So music with no ranges is only searched once.
pub fn to_try(music: Score) -> List<Pace> {
  claim 1 <= result.size <= 41 and result[0] == 100
  claim every later in 0..result.size {
    every earlier in 0..later { is_preferred(result[earlier], result[later]) }
  }

  claim every pace: Pace { is_covered(music, result, pace) }

  var paces: List<Pace> = [marked_pace]
  for rank in 1..41 {
    invariant every earlier in paces { rank_of(earlier) < rank }

    invariant every done: Pace {
      if rank_of(done) < rank { is_covered(music, paces, done) }
    }

    pace: Pace = if rank % 2 == 1 { 100 - (rank + 1) / 2 } else { 100 + rank / 2 }
    if not paces.any(earlier => has_same_tempos(music, earlier, pace)) { paces.push(pace) }
  }

  paces
}

// How many paces are preferred to this one.
spec fn rank_of(pace: Int) -> Int {
  if pace < 100 { 2 * (100 - pace) - 1 } else { 2 * (pace - 100) }
}

// One of the paces is this one, or is preferred to it and sounds the same.
pub spec fn is_covered(music: Score, paces: [Pace], pace: Pace) -> Bool {
  any tried in paces {
    not is_preferred(pace, tried) and music.at_pace(tried) == music.at_pace(pace)
  }
}

fn has_same_tempos(music: Score, pace: Pace, other: Pace) -> Bool {
  claim if result { music.at_pace(pace) == music.at_pace(other) }

  music.sections.all(section => section.tempo_at(pace) == section.tempo_at(other))
}
