// Scores that several modules' tests use.
import ./positions { Piece }
import ./score { Score, Section }

// A section at 4 seconds a bar. `followed_by` has a space between letters.
pub fn section(
  letter: Str,
  bars: Int,
  followed_by: Str = "",
  max_plays: Int = 1,
  is_ending: Bool = false,
) -> Section {
  Section { letter, bars, tempo: 60, max_plays, followed_by: letters(followed_by), is_ending }
}

pub fn letters(spaced: Str) -> List<score.Letter> {
  var all = List<score.Letter>()
  for letter in spaced.words() { all.push(letter) }
  all
}

// A and B last 16 s, C 32 s and D 8 s. B and D are endings, and C may go back to A.
pub fn canon() -> Score {
  Score([
    section("A", 4, "B A D", max_plays: 2),
    section("B", 4, "C B D", max_plays: 3, is_ending: true),
    section("C", 8, "D A"),
    section("D", 2, is_ending: true),
  ]) catch e {
    panic("{e}")
  }
}

pub fn piece(music: Score, passage: [Size] = []) -> Piece {
  Piece(music, passage.map(index => music.sections[index].letter))
}
