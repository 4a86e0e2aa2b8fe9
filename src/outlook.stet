// What can still happen from a position. The search uses it to drop those that lead nowhere.
part proofs/outlook

import ./endings { has_no_shortcut, is_no_shortcut }
import ./positions {
  Move, Piece, Position, finishes, is_hopeless, is_position, first_move, last_section,
  leads_to_ending, plays_of, time_of,
}
import ./rules { total_length }

// Zeroes the spare plays of sections that can't be reached any more. Positions that differed only
// in those then become equal, and `may_end_within` doesn't count on them.
pub fn forget_unreachable(piece: Piece, edit position: Position) {
  proved require is_position(piece, position)
  claim is_position(piece, position)
  claim position == Position { ..old position, spare_plays: position.spare_plays }
  claim every index, spare in position.spare_plays { spare <= (old position).spare_plays[index] }
  claim every moves: List<Move> {
    if finishes(piece, old position, moves) { finishes(piece, position, moves) }
  }

  var is_reached = List.filled(position.spare_plays.size, false)
  var pending: List<Size> = [position.current]
  if not position.has_heard_passage { pending.push(piece.passage[piece.passage.size - 1]) }
  while pending.pop() is some(from) {
    // Each section that's been reached is waiting its turn, or has had all of its joins followed.
    invariant every index in 0..is_reached.size {
      if is_start(piece, position, index) or is_reached[index] {
        pending.has(index) or is_followed(piece, position, is_reached, index)
      }
    }

    for at, next in piece.score.successors[from] {
      invariant is_reached.size == position.spare_plays.size
      invariant every index in 0..is_reached.size {
        if index != from and (is_start(piece, position, index) or is_reached[index]) {
          pending.has(index) or is_followed(piece, position, is_reached, index)
        }
      }

      invariant every done in piece.score.successors[from][..at] {
        position.spare_plays[done] == 0 or is_reached[done]
      }

      if position.spare_plays[next] > 0 and not is_reached[next] {
        is_reached[next] = true
        pending.push(next)
      }
    }
  }

  prove every moves: List<Move> {
    if finishes(piece, position, moves) {
      every index in 0..is_reached.size { is_reached[index] or plays_of(moves, index) == 0 }
    }
  } by {
    only_reached_are_played(
      piece, position, is_reached, position.current, position.has_heard_passage, moves,
    )
  }

  for index in 0..is_reached.size {
    if not is_reached[index] { position.spare_plays[index] = 0 }
  }
}

// Whether the spare plays might bring a route's length into this range, if joins were no object.
// They can't add more than their total, and add a multiple of their common divisor. That matters
// in music such as a canon, whose sections are all as long as each other.
pub fn may_end_within(piece: Piece, position: Position, shortest: Int, longest: Int) -> Bool {
  proved require is_position(piece, position)
  claim result or is_hopeless(piece, position, shortest, longest)

  var certain = position.elapsed
  if not position.has_heard_passage { certain += rules.length_of(piece.score, piece.passage) }

  var spare = 0, step = 0
  for index, plays in position.spare_plays {
    invariant step >= 0 and every done in 0..index {
      position.spare_plays[done] == 0
        or (step > 0 and piece.score.sections[done].length() % step == 0)
    }

    if plays == 0 { continue }
    length = piece.score.sections[index].length()
    spare += plays * length
    step = step.gcd(length)
  }

  prove every moves: List<Move> {
    if finishes(piece, position, moves) {
      0 <= position.elapsed + time_of(piece, moves) - certain <= spare
        and (step == 0 or (position.elapsed + time_of(piece, moves) - certain) % step == 0)
    }
  } by {
    at_most_spare_time(
      piece, position.current, position.has_heard_passage, position.spare_plays, moves,
    )
    if step > 0 {
      time_is_multiple(piece, position.current, position.has_heard_passage, step, moves)
    }
  }

  if longest < certain or certain + spare < shortest { return false }
  step == 0 or longest - (longest - certain) % step >= shortest
}

// The least times from each section, using only those that have a play to spare.
pub type Outlook {
  to_ending: List<Int?>,
  // These two are only for a position whose passage is still to come.
  to_passage: List<Int?> = [],
  from_passage_to_ending: Int? = none,
}

pub fn Outlook.new(piece: Piece, position: Position, edit work: Int) -> Outlook {
  proved require is_position(piece, position)
  claim work >= old work
  claim every moves: List<Move> {
    if finishes(piece, position, moves) {
      result.allows(position.current, position.has_heard_passage, time_of(piece, moves))
    }
  }

  is_open = position.spare_plays.map(plays => plays > 0)
  is_ending = piece.score.sections.map(section => section.is_ending)
  to_ending = endings.times_to(piece.score, is_ending, is_open, edit work)
  if position.has_heard_passage {
    prove every moves: List<Move> {
      if finishes(piece, position, moves) {
        to_ending[position.current] is some(time) and time <= time_of(piece, moves)
      }
    } by {
      ending_is_no_sooner(piece, is_open, to_ending, position.current, moves)
    }

    return Outlook { to_ending }
  }

  leads_in = piece.score.successors.map(joins => joins.has(piece.passage[0]))
  to_passage = endings.times_to(piece.score, leads_in, is_open, edit work)
  after_passage = to_ending[piece.passage[piece.passage.size - 1]]
  prove every moves: List<Move> {
    if finishes(piece, position, moves) {
      to_passage[position.current] is some(before)
        and after_passage is some(after)
        and before + total_length(piece.score, piece.passage) + after <= time_of(piece, moves)
    }
  } by {
    passage_is_no_sooner(piece, is_open, to_ending, to_passage, position.current, moves)
  }

  Outlook {
    to_ending,
    to_passage,
    from_passage_to_ending: after_passage.map(
      time => rules.length_of(piece.score, piece.passage) + time
    ),
  }
}

// By this outlook, it may be possible to finish from `current` in that time.
pub spec fn Outlook.allows(self, current: Size, has_heard: Bool, time: Int) -> Bool {
  if has_heard {
    return @to_ending.get(current) is some(some(least)) and least <= time
  }

  @to_passage.get(current) is some(some(before))
    and @from_passage_to_ending is some(after)
    and before + after <= time
}

// No route through the position is shorter than this, and there's no route at all if it's none. The
// position is the one that the outlook was made for, or a later one.
pub fn Outlook.earliest_end(self, position: Position) -> Int? {
  if position.has_heard_passage { return position.elapsed + try @to_ending[position.current] }
  position.elapsed + (try @to_passage[position.current]) + (try @from_passage_to_ending)
}
