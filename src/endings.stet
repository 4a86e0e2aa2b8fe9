// The quickest way to a marked ending, from partway through a performance.
import ./rules { approved, playable, total_length, under_way }
import ./score { Score }

// Returns the sections to play after `played`, which is none of them if its last is an ending.
pub fn quickest(score: Score, played: [Size]) -> List<Size>? {
  proved require under_way(score, played)
  claim if result is some(ending) { playable(score, played + ending) }

  // No other way to finish is quicker, and one is found whenever there's any.
  claim every other: List<Size> {
    if playable(score, played + other) {
      result is some(ending) and total_length(score, ending) <= total_length(score, other)
    }
  }

  is_open = List.filled_by(score.sections.size, index => {
    played.count(each => each == index) < score.sections[index].max_plays
  })

  var work = 0
  times = times_to(score, score.sections.map(section => section.is_ending), is_open, edit work)

  prove every other: List<Size> {
    if playable(score, played + other) {
      times[played[played.size - 1]] is some(time) and time <= total_length(score, other)
    }
  } by {
    no_ending_is_quicker(score, is_open, times, played, other)
  }

  // The time left falls at each step, so no section comes twice, and one play to spare is enough.
  var ending = List<Size>(), current = played[played.size - 1]
  var time_left = try times[current]
  spec whole_time = time_left
  while not score.sections[current].is_ending {
    invariant times[current] == time_left
      and current == (played + ending)[played.size + ending.size - 1]
    invariant under_way(score, played + ending)
    invariant every index in ending { times[index] is some(time) and time >= time_left }
    invariant current < score.sections.size and time_left >= 0
    invariant total_length(score, ending) + time_left == whole_time

    current = score.successors[current].first_where(next => {
      is_open[next]
        and times[next] is some(after)
        and score.sections[next].length() + after == time_left
    }) else panic("each time is that of a real way to an ending")

    time_left -= score.sections[current].length()
    ending.push(current)
  }

  ending
}

// For each section, returns the least time from its last bar until a goal has been played, going
// only through open sections. That's 0 for a goal, and none if there's no way to one. It adds the
// joins that it looks at to `work`.
pub fn times_to(score: Score, is_goal: [Bool], is_open: [Bool], edit work: Int) -> List<Int?> {
  require is_goal.size == score.sections.size and is_open.size == score.sections.size
  claim result.size == score.sections.size and work >= old work
  claim every time in result {
    if time is some(known) { known >= 0 }
  }

  claim every index in 0..result.size {
    if is_goal[index] { result[index] == 0 }
  }

  claim every index in 0..result.size { has_no_shortcut(score, is_open, result, index) }

  var times: List<Int?> = is_goal.map(goal => if goal { some(0) } else { none })
  loop {
    var has_changed = false

    // Most joins go forward, so working backward settles the times in a few rounds.
    for from in reverse 0..times.size {
      invariant if not has_changed {
        every index in from..times.size { has_no_shortcut(score, is_open, times, index) }
      }

      work += 1 + score.successors[from].size
      for at, next in score.successors[from] {
        invariant if not has_changed {
          every tried in score.successors[from][..at] {
            is_no_shortcut(score, is_open, times, from, tried)
          }
        }

        if not is_open[next] { continue }
        time = score.sections[next].length() + (times[next] else continue)
        if times[from] is some(known) and known <= time { continue }
        times[from] = time
        has_changed = true
      }
    }

    if not has_changed { return times }
  }
}

pub spec fn has_no_shortcut(score: Score, is_open: [Bool], times: [Int?], from: Size) -> Bool {
  from < score.successors.size
    and every next in score.successors[from] { is_no_shortcut(score, is_open, times, from, next) }
}

pub spec fn is_no_shortcut(
  score: Score,
  is_open: [Bool],
  times: [Int?],
  from: Size,
  next: Size,
) -> Bool {
  if next < score.sections.size
      and is_open.get(next) == true
      and times.get(next) is some(some(after)) {
    times.get(from) is some(some(time)) and time <= score.sections[next].length() + after
  } else {
    true
  }
}

proof fn no_ending_is_quicker(
  score: Score,
  is_open: [Bool],
  times: [Int?],
  played: [Size],
  other: [Size],
) {
  require played.size > 0
    and is_open.size == score.sections.size
    and times.size == score.sections.size
  require every index, section in score.sections {
    is_open[index] == (played.count(each => each == index) < section.max_plays)
      and (if section.is_ending { times[index] == 0 })
      and has_no_shortcut(score, is_open, times, index)
  }

  claim if playable(score, played + other) {
    times[played[played.size - 1]] is some(time) and time <= total_length(score, other)
  }

  if playable(score, played + other) {
    prove every index in other { index < is_open.size and is_open[index] }
    time_is_least(score, is_open, times, played + other, played.size - 1)
  }
}

proof fn time_is_least(score: Score, is_open: [Bool], times: [Int?], order: [Size], at: Int) {
  require playable(score, order) and 0 <= at < order.size
  require is_open.size == score.sections.size and times.size == score.sections.size
  require every later in at + 1..order.size { is_open[order[later]] }
  require every index, section in score.sections {
    (if section.is_ending { times[index] == 0 }) and has_no_shortcut(score, is_open, times, index)
  }

  claim times[order[at]] is some(time) and time <= total_length(score, order[at + 1..])
  decreases order.size - at

  if at + 1 < order.size {
    time_is_least(score, is_open, times, order, at + 1)
    prove approved(score, order[at], order[at + 1])
    prove is_no_shortcut(score, is_open, times, order[at], order[at + 1])
  }
}
