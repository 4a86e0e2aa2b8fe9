// Positions in a performance, and the moves between them.
//
// The passage is played as one move. Its plays are set aside from the start, so that no other move
// can use them up.
import ./rules
import ./score { Letter, Score, ScoreError }

// A score, and the passage that a route through it has to include.
pub type Piece { pub readonly score: Score, pub readonly passage: List<Size> }
  claim every index in @passage { index < @score.sections.size }
  claim every at in 1..@passage.size { @score.successors[@passage[at - 1]].has(@passage[at]) }

pub fn Piece.new(take music: Score, letters: [Letter]) -> Piece {
  claim if succeeds {
    result.score == old music and result.passage.size == letters.size
  }

  claim if succeeds {
    every at, index in result.passage { result.score.sections[index].letter == letters[at] }
  }

  passage = score.indexes_of(music.sections, letters)
  for at in 1..passage.size {
    if not music.successors[passage[at - 1]].has(passage[at]) {
      fail ScoreError.unapproved_join(letters[at - 1], letters[at])
    }
  }

  Piece { score: music, passage }
}

// All that matters to the rest of a performance. Many orders lead to the same position.
pub data Position { current: Size, has_heard_passage: Bool, elapsed: Int, spare_plays: List<u8> }

pub type Move = section(Size) | passage

// Returns none if what has been played leaves too few plays for the passage.
pub fn Piece.position_after(self, played: [Size]) -> Position? {
  has_heard_passage = rules.has_passage(played, @passage)
  var spare_plays = List<u8>()
  for index, section in @score.sections {
    set_aside = if has_heard_passage { 0 } else { @passage.count(each => each == index) }
    spare_plays.push(try u8.of(section.max_plays - played.count(each => each == index) - set_aside))
  }

  elapsed = rules.length_of(@score, played)
  Position { current: played[played.size - 1], has_heard_passage, elapsed, spare_plays }
}

// In the order that the arranger listed the joins.
pub fn Piece.moves(self, from: Position) -> List<Move> {
  var moves = List<Move>()
  for next in @score.successors[from.current] {
    if not from.has_heard_passage and next == @passage[0] { moves.push(:passage) }
    if from.spare_plays[next] > 0 { moves.push(:section(next)) }
  }

  moves
}

pub fn Piece.after(self, from: Position, move: Move) -> Position {
  var position = copy from
  match move {
    :section(next) => {
      position.current = next
      position.elapsed += @score.sections[next].length()
      position.spare_plays[next] -= 1
    }
    :passage => {
      position.current = @passage[@passage.size - 1]
      position.elapsed += rules.length_of(@score, @passage)
      position.has_heard_passage = true
    }
  }

  position
}

pub fn Piece.may_stop(self, position: Position) -> Bool {
  position.has_heard_passage and @score.sections[position.current].is_ending
}
