// Positions in a performance, and the moves between them.
//
// The passage is played as one move. Its plays are set aside from the start, so that no other move
// can use them up.
import ./rules { approved, includes, spells, total_length, under_way }
import ./score { Letter, Pace, Score, ScoreError }

// A score, and the passage that a route through it has to include.
pub type Piece { pub readonly score: Score, pub readonly passage: List<Size> }
  claim every index in @passage { index < @score.sections.size }
  claim every at in 1..@passage.size { @score.successors[@passage[at - 1]].has(@passage[at]) }

pub fn Piece.new(take music: Score, letters: [Letter]) -> Piece {
  claim if succeeds {
    result.score == old music and result.passage.size == letters.size
  }

  claim if succeeds {
    every at, index in result.passage { result.score.sections[index].letter == letters[at] }
  }

  // Any run of the score's sections along approved joins is accepted.
  claim every run: List<Size> {
    if spells(old music, run, letters)
        and every at in 1..run.size { approved(old music, run[at - 1], run[at]) } {
      succeeds and result.passage == run
    }
  }

  passage = score.indexes_of(music.sections, letters)
  for at in 1..passage.size {
    if not music.successors[passage[at - 1]].has(passage[at]) {
      fail ScoreError.unapproved_join(letters[at - 1], letters[at])
    }
  }

  Piece { score: music, passage }
}

pub fn Piece.at_pace(self, pace: Pace) -> Piece {
  claim result.score == @score.at_pace(pace) and result.passage == @passage

  Piece { score: @score.at_pace(pace), passage: @passage }
}

// All that matters to the rest of a performance. Many orders lead to the same position.
pub data Position { current: Size, has_heard_passage: Bool, elapsed: Int, spare_plays: List<u8> }

pub type Move = section(Size) | passage

// Returns none if what has been played leaves too few plays for the passage.
pub fn Piece.position_after(self, played: [Size]) -> Position? {
  claim if result is some(position) {
    is_position(self, position) and is_after(self, played, position)
  }

  claim if result is none {
    any index in 0..@score.sections.size { spare_after(self, played, index) < 0 }
  }

  has_heard_passage = rules.has_passage(played, @passage)
  var spare_plays = List<u8>()
  for index, section in @score.sections {
    set_aside = if has_heard_passage { 0 } else { @passage.count(each => each == index) }
    spare_plays.push(try u8.of(section.max_plays - played.count(each => each == index) - set_aside))
  }

  elapsed = rules.length_of(@score, played)
  Position { current: played[played.size - 1], has_heard_passage, elapsed, spare_plays }
}

// In the order that the arranger listed the joins.
pub fn Piece.moves(self, from: Position) -> List<Move> {
  proved require is_position(self, from)
  claim every move in result { is_legal(self, from, move) }
  claim every way: List<Move> {
    if finishes(self, from, way) and way.size > 0 { result.has(way[0]) }
  }

  var moves = List<Move>()
  for at, next in @score.successors[from.current] {
    invariant every done in @score.successors[from.current][..at] {
      (from.has_heard_passage or done != @passage[0] or moves.has(:passage))
        and (from.spare_plays[done] == 0 or moves.has(:section(done)))
    }

    if not from.has_heard_passage and next == @passage[0] { moves.push(:passage) }
    if from.spare_plays[next] > 0 { moves.push(:section(next)) }
  }

  moves
}

pub fn Piece.after(self, from: Position, move: Move) -> Position {
  proved require is_position(self, from)
  claim is_position(self, result) and result.elapsed == from.elapsed + time_of_move(self, move)
  claim is_step(self, from, move, result)
  claim every moves: List<Move> {
    if finishes(self, from, moves) and moves.size > 0 and moves[0] == move {
      finishes(self, result, moves[1..])
        and result.elapsed + time_of(self, moves[1..]) == from.elapsed + time_of(self, moves)
    }
  }

  var position = copy from
  match move {
    :section(next) => {
      position.current = next
      position.elapsed += @score.sections[next].length()
      position.spare_plays[next] -= 1
    }
    :passage => {
      position.current = @passage[@passage.size - 1]
      position.elapsed += rules.length_of(@score, @passage)
      position.has_heard_passage = true
    }
  }

  position
}

pub fn Piece.may_stop(self, position: Position) -> Bool {
  position.has_heard_passage and @score.sections[position.current].is_ending
}

// ## Ways to get here

// The order begins at the top, and uses only approved joins.
pub spec fn is_joined(piece: Piece, order: [Size]) -> Bool {
  order.size > 0
    and (every index in order { index < piece.score.sections.size })
    and order[0] == 0
    and every at in 1..order.size { approved(piece.score, order[at - 1], order[at]) }
}

// The order leads to the position, and can be followed by all of the plays that it has to spare.
pub spec fn has_reached(piece: Piece, order: [Size], position: Position) -> Bool {
  is_position(piece, position)
    and is_joined(piece, order)
    and order[order.size - 1] == position.current
    and (if position.has_heard_passage { includes(order, piece.passage) })
    and every index, section in piece.score.sections {
      order.count(each => each == index)
          + position.spare_plays[index]
          + (if position.has_heard_passage {
            0
          } else {
            piece.passage.count(each => each == index)
          })
        <= section.max_plays
    }
}

pub spec fn is_legal(piece: Piece, from: Position, move: Move) -> Bool {
  is_position(piece, from) and match move {
    :section(next) => next < from.spare_plays.size
      and from.spare_plays[next] > 0
      and approved(piece.score, from.current, next)
    :passage => not from.has_heard_passage and approved(piece.score, from.current, piece.passage[0])
  }
}

// The move leads from one position to the other.
pub spec fn is_step(piece: Piece, from: Position, move: Move, to: Position) -> Bool {
  to.current == last_section(piece, move)
    and to.has_heard_passage == (from.has_heard_passage or move is :passage)
    and to.spare_plays.size == from.spare_plays.size
    and every index, spare in to.spare_plays {
      spare
        == from.spare_plays[index] - if move is :section(next) and next == index { 1 } else { 0 }
    }
}

pub spec fn sections_of(piece: Piece, move: Move) -> [Size] {
  if move is :section(next) { [next] } else { piece.passage }
}

pub proof fn reached_is_under_way(piece: Piece, order: [Size], position: Position) {
  require has_reached(piece, order, position)
  claim under_way(piece.score, order)
}

pub proof fn a_move_keeps_the_rules(piece: Piece, order: [Size], from: Position, move: Move) {
  require has_reached(piece, order, from) and is_legal(piece, from, move)
  claim every to: Position {
    if is_step(piece, from, move, to) { has_reached(piece, order + sections_of(piece, move), to) }
  }

  spec longer = order + sections_of(piece, move)
  prove if move is :passage {
    longer[order.size..order.size + piece.passage.size] == piece.passage
  }
}

// ## Ways to finish

pub spec fn is_position(piece: Piece, position: Position) -> Bool {
  position.current < piece.score.sections.size
    and position.spare_plays.size == piece.score.sections.size
    and (position.has_heard_passage or piece.passage.size > 0)
}

pub spec fn is_after(piece: Piece, played: [Size], position: Position) -> Bool {
  played.last() == position.current
    and position.has_heard_passage == includes(played, piece.passage)
    and position.elapsed == total_length(piece.score, played)
    and every index, spare in position.spare_plays { spare == spare_after(piece, played, index) }
}

pub spec fn spare_after(piece: Piece, played: [Size], index: Int) -> Int {
  section = piece.score.sections.get(index) else return 0
  set_aside = if includes(played, piece.passage) {
    0
  } else {
    piece.passage.count(each => each == index)
  }

  section.max_plays - played.count(each => each == index) - set_aside
}

// No way to finish from the position gives a route whose length is in this range.
pub spec fn is_hopeless(piece: Piece, position: Position, shortest: Int, longest: Int) -> Bool {
  every moves: List<Move> {
    if finishes(piece, position, moves) {
      not (shortest <= position.elapsed + time_of(piece, moves) <= longest)
    }
  }
}

pub spec fn finishes(piece: Piece, from: Position, moves: [Move]) -> Bool {
  leads_to_ending(piece, from.current, from.has_heard_passage, moves)
    and every index, spare in from.spare_plays { plays_of(moves, index) <= spare }
}

pub spec fn leads_to_ending(piece: Piece, current: Size, has_heard: Bool, moves: [Move]) -> Bool {
  if current >= piece.score.sections.size { return false }
  move = moves.first() else return has_heard and piece.score.sections[current].is_ending
  match move {
    :section(next) => piece.score.successors[current].has(next)
      and leads_to_ending(piece, next, has_heard, moves[1..])
    :passage => not has_heard
      and piece.passage.size > 0
      and piece.score.successors[current].has(piece.passage[0])
      and leads_to_ending(piece, piece.passage[piece.passage.size - 1], true, moves[1..])
  }
}

pub spec fn plays_of(moves: [Move], index: Int) -> Int {
  moves.count(move => move is :section(played) and played == index)
}

pub spec fn time_of(piece: Piece, moves: [Move]) -> Int {
  claim result >= 0

  moves.sum(move => time_of_move(piece, move))
}

pub spec fn time_of_move(piece: Piece, move: Move) -> Int {
  claim result >= 0

  match move {
    :section(index) => if index < piece.score.sections.size {
      piece.score.sections[index].length()
    } else {
      0
    }
    :passage => total_length(piece.score, piece.passage)
  }
}

pub spec fn last_section(piece: Piece, move: Move) -> Size {
  if move is :section(index) { index } else { piece.passage.last() else 0 }
}

pub proof fn first_move(piece: Piece, moves: [Move]) {
  require moves.size > 0
  claim time_of(piece, moves) == time_of_move(piece, moves[0]) + time_of(piece, moves[1..])
  claim every index: Int {
    plays_of(moves, index)
      == plays_of(moves[1..], index)
        + if moves[0] is :section(played) and played == index { 1 } else { 0 }
  }
}
