// One agreed place to take an extra repeat, for when the procession runs late. The players carry on
// from the same sheet, and may still finish early, so each ending from there on has to allow it
// too.
import ./cue_sheet { Cue, Ending, describes, is_right_cue }
import ./positions { Piece }
import ./rules { approved, includes, playable, spells, total_bars }
import ./score { Score, Section }

// `first_bar` is that of the cue to repeat. The bars and the time are what the repeat adds.
pub data SpareRepeat { letter: Text, first_bar: Int, bars: Int, milliseconds: Int }

// ## The rules

// It's the last place where a repeat can be taken, and it's none only if there's no such place.
pub spec fn is_right(piece: Piece, order: [Size], cues: [Cue], spare: SpareRepeat?) -> Bool {
  match spare {
    some(given) => any at in 0..order.size {
      can_repeat(piece, order, cues, at)
        and (every later in at + 1..order.size { not can_repeat(piece, order, cues, later) })
        and given.first_bar == 1 + total_bars(piece.score, order[..at])
        and piece.score.sections.get(order[at]) is some(section)
        and adds(section, given)
    }
    none => every at in 0..order.size { not can_repeat(piece, order, cues, at) }
  }
}

// With the repeat, the route and each ending from that cue on still keep the rules.
spec fn can_repeat(piece: Piece, order: [Size], cues: [Cue], at: Int) -> Bool {
  0 <= at
    and survives(piece, order, true, at)
    and every later in at..cues.size { cue_survives(piece, order, later, cues[later], at) }
}

spec fn cue_survives(piece: Piece, order: [Size], from: Int, cue: Cue, at: Int) -> Bool {
  ending_survives(piece, order, from, cue.quickest_ending, at)
    and if cue.ending_with_passage is some(ending) {
      ending_survives(piece, order, from, ending, at)
    }
}

spec fn ending_survives(piece: Piece, order: [Size], from: Int, ending: Ending, at: Int) -> Bool {
  0 <= from < order.size and any rest: List<Size> {
    spells(piece.score, rest, ending.order)
      and survives(piece, order[..from + 1] + rest, ending.includes_passage, at)
  }
}

// With the section at `at` played twice running, it keeps every join and limit, stops at a marked
// ending, and has the passage whole if it needs to.
spec fn survives(piece: Piece, order: [Size], needs_passage: Bool, at: Int) -> Bool {
  0 <= at < order.size
    and playable(piece.score, order[..at + 1] + order[at..])
    and if needs_passage { includes(order[..at + 1] + order[at..], piece.passage) }
}

// The time is within half a millisecond of the section's exact length.
spec fn adds(section: Section, spare: SpareRepeat) -> Bool {
  spare.letter == section.letter
    and spare.bars == section.bars
    and 2
        * (spare.milliseconds * section.tempo - section.bars * section.beats_per_bar * 60_000).abs()
      <= section.tempo
}

// Taking a repeat opens up no new way to finish, so a quickest ending that survives it is still the
// quickest.
pub proof fn no_ending_is_gained(music: Score, played: [Size], at: Int, rest: [Size]) {
  require 0 <= at < played.size and playable(music, played[..at + 1] + played[at..] + rest)
  claim playable(music, played + rest)

  spec longer = played[..at + 1] + played[at..] + rest
  spec whole = played + rest
  prove every i in 0..whole.size {
    whole[i] == longer[if i <= at { i } else { i + 1 }]
  }

  prove every index in 0..music.sections.size {
    whole.count(each => each == index) <= longer.count(each => each == index)
  }
}

// ## Finding it

// A whole performance that the sheet offers: its route, or the start of that and an early ending.
data Performance { order: List<Size>, includes_passage: Bool }

// `cues` are those of `order`, and `piece` has the tempos that it's played at.
pub fn last_place(piece: Piece, order: [Size], cues: [Cue]) -> SpareRepeat? {
  proved require playable(piece.score, order) and cues.size == order.size
  proved require every at, cue in cues { is_right_cue(piece, order[..at + 1], cue) }
  claim is_right(piece, order, cues, result)

  var ahead: List<Performance> = [Performance { order, includes_passage: true }]
  for at, cue in reverse cues {
    invariant every later in at..order.size { not can_repeat(piece, order, cues, later) }
    invariant every each in ahead { goes_on_from(piece.score, order[..at], each) }
    invariant every place in 0..at {
      all_survive(piece, ahead, place)
        == (survives(piece, order, true, place) and every later in at..cues.size {
          cue_survives(piece, order, later, cues[later], place)
        })
    }

    ahead.push(ending_early(piece, order, at, cue.quickest_ending))
    if cue.ending_with_passage is some(ending) {
      ahead.push(ending_early(piece, order, at, ending))
    }

    if all_allow_repeat(piece, order[..at + 1], ahead) {
      return describe(piece.score.sections[order[at]], cue.first_bar)
    }
  }

  none
}

spec fn goes_on_from(music: Score, played: [Size], performance: Performance) -> Bool {
  playable(music, performance.order)
    and played.size <= performance.order.size
    and every at, index in played { performance.order[at] == index }
}

spec fn all_survive(piece: Piece, performances: [Performance], at: Int) -> Bool {
  every each in performances { survives(piece, each.order, each.includes_passage, at) }
}

fn ending_early(piece: Piece, order: [Size], from: Size, ending: Ending) -> Performance {
  proved require from < order.size
    and any rest: List<Size> { describes(piece, order[..from + 1], rest, ending) }
  claim goes_on_from(piece.score, order[..from + 1], result)
  claim every at in 0..=from {
    survives(piece, result.order, result.includes_passage, at)
      == ending_survives(piece, order, from, ending, at)
  }

  rest: List<Size> = ending.order.map(letter => {
    piece.score.sections.find_where(section => section.letter == letter)
      else panic("an ending is made of the score's sections")
  })

  prove every other: List<Size> {
    if spells(piece.score, other, ending.order) { other == rest }
  }

  Performance { order: order[..from + 1] + rest, includes_passage: ending.includes_passage }
}

// Whether the last section of `played` can be repeated in each of them.
fn all_allow_repeat(piece: Piece, played: [Size], performances: [Performance]) -> Bool {
  proved require played.size > 0 and performances.size > 0
  proved require every each in performances { goes_on_from(piece.score, played, each) }
  claim result == all_survive(piece, performances, played.size - 1)

  at = played.size - 1
  prove every each in performances {
    playable(piece.score, each.order[..at + 1] + each.order[at..])
      == (approved(piece.score, played[at], played[at])
        and each.order.count(index => index == played[at])
          < piece.score.sections[played[at]].max_plays)
  } by {
    repeat_is_playable(piece.score, each.order, at)
  }

  has_spare_play(piece.score, played[at], performances)
    and keeps_passage(piece.passage, at, performances)
}

proof fn repeat_is_playable(music: Score, order: [Size], at: Int) {
  require playable(music, order) and 0 <= at < order.size
  claim playable(music, order[..at + 1] + order[at..])
    == (approved(music, order[at], order[at])
      and order.count(index => index == order[at]) < music.sections[order[at]].max_plays)

  spec longer = order[..at + 1] + order[at..]
  prove every index in 0..music.sections.size {
    longer.count(played => played == index)
      == order.count(played => played == index) + Int(order[at] == index)
  }
}

fn has_spare_play(music: Score, index: Size, performances: [Performance]) -> Bool {
  music.successors[index].has(index) and performances.all(each => {
    each.order.count(played => played == index) < music.sections[index].max_plays
  })
}

// A repeat can only split a passage that's under way, which is likeliest in the nearest cues'
// endings. Those come last, so starting there can save over a second on a long route.
fn keeps_passage(passage: [Size], at: Size, performances: [Performance]) -> Bool {
  for each in reverse performances {
    if each.includes_passage
        and not rules.has_passage(each.order[..at + 1] + each.order[at..], passage) {
      return false
    }
  }

  true
}

// `Section.length` rounds each beat, which can tip a very long section to the next millisecond.
fn describe(section: Section, first_bar: Int) -> SpareRepeat {
  claim adds(section, result) and result.first_bar == first_bar

  beats = section.bars * section.beats_per_bar
  milliseconds = (beats * 60_000 + section.tempo / 2) / section.tempo
  SpareRepeat { letter: section.letter, first_bar, bars: section.bars, milliseconds }
}
