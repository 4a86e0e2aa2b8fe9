// What makes an order of sections a route. The spec functions state the rules, and the functions
// after them are proved to test exactly those.
import ./score { Score, millisecond, second }

pub type Seconds = Int where 1 <= it <= 3_600
pub type Margin = Int where 0 <= it <= 3_600

// How long the procession should take, and by how much the music may fall short or run on.
pub data TimeAllowed { seconds: Seconds, seconds_under: Margin, seconds_over: Margin }

pub fn TimeAllowed.expected(self) -> Int { @seconds * second }

// A route's length is judged as it's shown, to the nearest millisecond.
pub fn TimeAllowed.shortest(self) -> Int { (@seconds - @seconds_under) * second - millisecond / 2 }

pub fn TimeAllowed.longest(self) -> Int {
  (@seconds + @seconds_over) * second + millisecond / 2 - 1
}

// No route is longer than 16 plays each of 64 of the longest sections.
pub const longest_route = 16 * 64 * 200_000 * second

// ## The rules

// A whole performance, which stops at a marked ending.
pub spec fn playable(score: Score, order: [Size]) -> Bool {
  under_way(score, order) and score.sections[order[order.size - 1]].is_ending
}

// The order begins at the top, uses only approved joins, and plays no section more often than its
// limit.
pub spec fn under_way(score: Score, order: [Size]) -> Bool {
  order.size > 0
    and (every index in order { index < score.sections.size })
    and order[0] == 0
    and (every at in 1..order.size { approved(score, order[at - 1], order[at]) })
    and every index, section in score.sections {
      order.count(played => played == index) <= section.max_plays
    }
}

pub spec fn approved(score: Score, from: Size, to: Size) -> Bool {
  score.sections.get(from) is some(first)
    and score.sections.get(to) is some(next)
    and first.followed_by.has(next.letter)
}

// The passage is heard whole and in order, with nothing between its sections.
pub spec fn includes(order: [Size], passage: [Size]) -> Bool {
  any start in 0..=order.size - passage.size { order[start..start + passage.size] == passage }
}

pub spec fn total_bars(score: Score, order: [Size]) -> Int {
  order.sum(index => if index < score.sections.size { score.sections[index].bars } else { 0 })
}

pub spec fn total_length(score: Score, order: [Size]) -> Int {
  order.sum(index => if index < score.sections.size { score.sections[index].length() } else { 0 })
}

pub spec fn total_milliseconds(score: Score, order: [Size]) -> Int {
  (total_length(score, order) + 500_000) / 1_000_000
}

pub spec fn fitting(score: Score, order: [Size], passage: [Size], time: TimeAllowed) -> Bool {
  playable(score, order)
    and includes(order, passage)
    and total_milliseconds(score, order) >= (time.seconds - time.seconds_under) * 1_000
    and total_milliseconds(score, order) <= (time.seconds + time.seconds_over) * 1_000
}

// The letters are those of the order's sections.
pub spec fn spells(score: Score, order: [Size], letters: [Text]) -> Bool {
  letters.size == order.size and every at, index in order {
    index < score.sections.size and letters[at] == score.sections[index].letter
  }
}

pub proof fn no_route_is_longer(score: Score, order: [Size]) {
  require playable(score, order)
  claim 0 <= total_length(score, order) <= longest_route

  plays_are_limited(score, order, score.sections.size)
  prove order.count(played => played < score.sections.size) == order.size
}

proof fn plays_are_limited(score: Score, order: [Size], count: Int) {
  require under_way(score, order) and 0 <= count <= score.sections.size
  claim order.count(played => played < count) <= 16 * count
  decreases count

  if count > 0 {
    plays_are_limited(score, order, count - 1)
    count_one_more(order, count - 1)
  }
}

proof fn count_one_more(order: [Size], index: Int) {
  claim order.count(played => played < index + 1)
    == order.count(played => played < index) + order.count(played => played == index)
  decreases order.size

  if order.size > 0 { count_one_more(order[..order.size - 1], index) }
}

// ## Their checks

pub fn is_playable(score: Score, order: [Size]) -> Bool {
  claim result == playable(score, order)

  if order.is_empty() or order.any(index => index >= score.sections.size) { return false }
  if order[0] != 0 or not score.sections[order[order.size - 1]].is_ending { return false }
  for at in 1..order.size {
    if not score.successors[order[at - 1]].has(order[at]) { return false }
  }

  for index, section in score.sections {
    if order.count(played => played == index) > section.max_plays { return false }
  }

  true
}

pub fn has_passage(order: [Size], passage: [Size]) -> Bool {
  claim result == includes(order, passage)

  for start in 0..order.size - passage.size + 1 {
    if order[start..start + passage.size] == passage { return true }
  }

  false
}

pub fn count_bars(score: Score, order: [Size]) -> Int {
  claim result == total_bars(score, order)

  order.sum(index => score.sections[index].bars)
}

pub fn length_of(score: Score, order: [Size]) -> Int {
  claim result == total_length(score, order)

  order.sum(index => score.sections[index].length())
}

pub fn fits(score: Score, order: [Size], passage: [Size], time: TimeAllowed) -> Bool {
  claim result == fitting(score, order, passage, time)

  is_playable(score, order)
    and has_passage(order, passage)
    and time.shortest() <= length_of(score, order) <= time.longest()
}
