// Why a position that the outlook rules out has no way to finish. Each lemma is an induction on
// the moves.
part of outlook

// ## Unreachable sections

spec fn is_start(piece: Piece, position: Position, index: Int) -> Bool {
  index == position.current
    or (not position.has_heard_passage and piece.passage.last() is some(last) and last == index)
}

// Every section that may follow this one has been reached, unless it has no play to spare.
spec fn is_followed(piece: Piece, position: Position, is_reached: [Bool], index: Int) -> Bool {
  piece.score.successors.get(index) is some(joins) and every next in joins {
    position.spare_plays.get(next) == 0 or is_reached.get(next) == true
  }
}

proof fn only_reached_are_played(
  piece: Piece,
  start: Position,
  is_reached: [Bool],
  current: Size,
  has_heard: Bool,
  moves: [Move],
) {
  require is_position(piece, start) and is_reached.size == start.spare_plays.size
  require every index in 0..is_reached.size {
    if is_start(piece, start, index) or is_reached[index] {
      is_followed(piece, start, is_reached, index)
    }
  }

  require leads_to_ending(piece, current, has_heard, moves)
  require (is_start(piece, start, current) or is_reached[current])
    and (has_heard or not start.has_heard_passage)
  require every index, spare in start.spare_plays { plays_of(moves, index) <= spare }
  claim every index in 0..is_reached.size { is_reached[index] or plays_of(moves, index) == 0 }
  decreases moves.size

  if moves.first() is some(move) {
    only_reached_are_played(
      piece,
      start,
      is_reached,
      last_section(piece, move),
      has_heard or move is :passage,
      moves[1..],
    )
  }
}

// ## The spare plays

// The length of the spare plays of the first `count` sections.
spec fn spare_time(piece: Piece, spare_plays: [u8], count: Int) -> Int {
  claim result >= 0
  decreases count

  if count <= 0 or count > spare_plays.size or count > piece.score.sections.size { return 0 }
  spare_time(piece, spare_plays, count - 1)
    + spare_plays[count - 1] * piece.score.sections[count - 1].length()
}

spec fn passage_time(piece: Piece, has_heard: Bool) -> Int {
  if has_heard { 0 } else { total_length(piece.score, piece.passage) }
}

proof fn at_most_spare_time(
  piece: Piece,
  current: Size,
  has_heard: Bool,
  spare_plays: [u8],
  moves: [Move],
) {
  require leads_to_ending(piece, current, has_heard, moves)
    and spare_plays.size == piece.score.sections.size
  require every index, spare in spare_plays { plays_of(moves, index) <= spare }
  claim 0
    <= time_of(piece, moves) - passage_time(piece, has_heard)
    <= spare_time(piece, spare_plays, spare_plays.size)
  decreases moves.size

  if moves.first() is some(move) {
    match move {
      :section(next) => {
        spend_one(piece, spare_plays, next, spare_plays.size)
        at_most_spare_time(
          piece,
          next,
          has_heard,
          spare_plays.with_item_at(next, u8(spare_plays[next] - 1)),
          moves[1..],
        )
      }
      :passage =>
        at_most_spare_time(piece, last_section(piece, move), true, spare_plays, moves[1..])
    }
  }
}

proof fn spend_one(piece: Piece, spare_plays: [u8], index: Size, count: Int) {
  require spare_plays.size == piece.score.sections.size and 0 <= count <= spare_plays.size
  require index < spare_plays.size and spare_plays[index] > 0
  claim spare_time(piece, spare_plays.with_item_at(index, u8(spare_plays[index] - 1)), count)
    == spare_time(piece, spare_plays, count)
      - if index < count { piece.score.sections[index].length() } else { 0 }
  decreases count

  if count > 0 { spend_one(piece, spare_plays, index, count - 1) }
}

proof fn time_is_multiple(piece: Piece, current: Size, has_heard: Bool, step: Int, moves: [Move]) {
  require leads_to_ending(piece, current, has_heard, moves) and step > 0
  require every index, section in piece.score.sections {
    plays_of(moves, index) == 0 or section.length() % step == 0
  }

  claim (time_of(piece, moves) - passage_time(piece, has_heard)) % step == 0
  decreases moves.size

  if moves.first() is some(move) {
    first_move(piece, moves)
    time_is_multiple(
      piece,
      last_section(piece, move),
      has_heard or move is :passage,
      step,
      moves[1..],
    )
  }
}

// ## The least times

// The times are those of `endings.times_to`, and the moves only use open sections.
spec fn are_least(piece: Piece, is_open: [Bool], times: [Int?], moves: [Move]) -> Bool {
  is_open.size == piece.score.sections.size
    and times.size == is_open.size
    and every index in 0..times.size {
      has_no_shortcut(piece.score, is_open, times, index)
        and (is_open[index] or plays_of(moves, index) == 0)
    }
}

proof fn ending_is_no_sooner(
  piece: Piece,
  is_open: [Bool],
  times: [Int?],
  current: Size,
  moves: [Move],
) {
  require leads_to_ending(piece, current, true, moves) and are_least(piece, is_open, times, moves)
  require every index, section in piece.score.sections {
    if section.is_ending { times[index] == 0 }
  }

  claim times[current] is some(time) and time <= time_of(piece, moves)
  decreases moves.size

  if moves.first() is some(:section(next)) {
    ending_is_no_sooner(piece, is_open, times, next, moves[1..])
  }
}

proof fn passage_is_no_sooner(
  piece: Piece,
  is_open: [Bool],
  to_ending: [Int?],
  to_passage: [Int?],
  current: Size,
  moves: [Move],
) {
  require leads_to_ending(piece, current, false, moves) and piece.passage.size > 0
  require are_least(piece, is_open, to_ending, moves)
    and are_least(piece, is_open, to_passage, moves)
  require every index, section in piece.score.sections {
    (if section.is_ending { to_ending[index] == 0 })
      and if piece.score.successors[index].has(piece.passage[0]) { to_passage[index] == 0 }
  }

  claim to_passage[current] is some(before)
    and to_ending[piece.passage[piece.passage.size - 1]] is some(after)
    and before + total_length(piece.score, piece.passage) + after <= time_of(piece, moves)
  decreases moves.size

  match moves[0] {
    :section(next) => {
      passage_is_no_sooner(piece, is_open, to_ending, to_passage, next, moves[1..])
    }
    :passage =>
      ending_is_no_sooner(piece, is_open, to_ending, last_section(piece, :passage), moves[1..])
  }
}
