// What can still happen from a position. The search uses it to drop those that lead nowhere.
import ./endings
import ./positions { Piece, Position }
import ./rules

// Zeroes the spare plays of sections that can't be reached any more. Positions that differed only
// in those then become equal, and `may_end_within` doesn't count on them.
pub fn forget_unreachable(piece: Piece, edit position: Position) {
  var is_reached = List.filled(position.spare_plays.size, false)
  var pending: List<Size> = [position.current]
  if not position.has_heard_passage { pending.push(piece.passage[piece.passage.size - 1]) }
  while pending.pop() is some(from) {
    for next in piece.score.successors[from] {
      if position.spare_plays[next] > 0 and not is_reached[next] {
        is_reached[next] = true
        pending.push(next)
      }
    }
  }

  for index in 0..is_reached.size {
    if not is_reached[index] { position.spare_plays[index] = 0 }
  }
}

// Whether the spare plays might bring a route's length into this range, if joins were no object.
// They can't add more than their total, and add a multiple of their common divisor. That matters
// in music such as a canon, whose sections are all as long as each other.
pub fn may_end_within(piece: Piece, position: Position, shortest: Int, longest: Int) -> Bool {
  var certain = position.elapsed
  if not position.has_heard_passage { certain += rules.length_of(piece.score, piece.passage) }

  var spare = 0, step = 0
  for index, plays in position.spare_plays {
    if plays == 0 { continue }
    length = piece.score.sections[index].length()
    spare += plays * length
    step = step.gcd(length)
  }

  if longest < certain or certain + spare < shortest { return false }
  step == 0 or longest - (longest - certain) % step >= shortest
}

// The least times from each section, using only those that have a play to spare.
pub type Outlook {
  to_ending: List<Int?>,
  // These two are only for a position whose passage is still to come.
  to_passage: List<Int?> = [],
  from_passage_to_ending: Int? = none,
}

pub fn Outlook.new(piece: Piece, position: Position, edit work: Int) -> Outlook {
  is_open = position.spare_plays.map(plays => plays > 0)
  is_ending = piece.score.sections.map(section => section.is_ending)
  to_ending = endings.times_to(piece.score, is_ending, is_open, edit work)
  if position.has_heard_passage { return Outlook { to_ending } }

  leads_in = piece.score.successors.map(joins => joins.has(piece.passage[0]))
  after_passage = to_ending[piece.passage[piece.passage.size - 1]]
  Outlook {
    to_ending,
    to_passage: endings.times_to(piece.score, leads_in, is_open, edit work),
    from_passage_to_ending: after_passage.map(
      time => rules.length_of(piece.score, piece.passage) + time
    ),
  }
}

// No route through the position is shorter than this, and there's no route at all if it's none. The
// position is the one that the outlook was made for, or a later one.
pub fn Outlook.earliest_end(self, position: Position) -> Int? {
  if position.has_heard_passage { return position.elapsed + try @to_ending[position.current] }
  position.elapsed + (try @to_passage[position.current]) + (try @from_passage_to_ending)
}
