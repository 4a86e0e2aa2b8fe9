// Music, times and sheets that several modules' tests use.
import ./cue_sheet { CueSheet }
import ./positions { Piece }
import ./rules { Margin, Seconds, TimeAllowed }
import ./score { Pace, Score, Section }

// ## Building them

// A section at 4 seconds a bar. `followed_by` has a space between letters.
pub fn section(
  letter: Str,
  bars: Int,
  followed_by: Str = "",
  max_plays: Int = 1,
  is_ending: Bool = false,
) -> Section {
  Section { letter, bars, tempo: 60, max_plays, followed_by: letters(followed_by), is_ending }
}

pub fn letters(spaced: Str) -> List<score.Letter> {
  var all = List<score.Letter>()
  for letter in spaced.words() { all.push(letter) }
  all
}

pub fn ranged(section: Section, slowest: score.Tempo, fastest: score.Tempo) -> Section {
  Section { ..section, slowest_tempo: slowest, fastest_tempo: fastest }
}

pub fn piece(music: Score, passage: [Size] = []) -> Piece {
  Piece(music, passage.map(index => music.sections[index].letter))
}

pub fn about(seconds: Seconds, margin: Margin = 5) -> TimeAllowed {
  TimeAllowed { seconds, seconds_under: margin, seconds_over: margin }
}

// Anything up to two hours.
pub const any_time = about(3_600, margin: 3_600)

// The order and the passage each have a space between letters.
pub fn sheet_for(music: Score, order: Str, passage: Str = "", pace: Pace = 100) -> CueSheet {
  indexes = score.indexes_of(music.sections, letters(order))
  CueSheet.of(Piece(music, letters(passage)), pace, indexes, any_time)
    else panic("it isn't a route")
}

// ## Music

// A and B last 16 s, C 32 s and D 8 s. B and D are endings, and C may go back to A.
pub fn canon() -> Score {
  Score([
    section("A", 4, "B A D", max_plays: 2),
    section("B", 4, "C B D", max_plays: 3, is_ending: true),
    section("C", 8, "D A"),
    section("D", 2, is_ending: true),
  ]) catch e {
    panic("{e}")
  }
}

// The canon, where A can no longer be cut to D.
pub fn canon_without_cut() -> List<Section> {
  var sections = canon().sections
  sections[0].followed_by = letters("B A")
  sections
}

// The README's Air in D, with a range on all but its coda.
pub fn air() -> Score {
  a = Section { ..section("A", 8, "B A Coda", max_plays: 2), tempo: 72 }
  b = Section { ..section("B", 8, "C B", max_plays: 2, is_ending: true), tempo: 72 }
  c = Section { ..section("C", 12, "Coda A"), tempo: 90, beats_per_bar: 3 }
  Score([
    ranged(a, 66, 76),
    ranged(b, 66, 76),
    ranged(c, 84, 96),
    section("Coda", 2, is_ending: true),
  ])
}

pub fn air_with_slowest_a(tempo: score.Tempo) -> List<Section> {
  var sections = air().sections
  sections[0].slowest_tempo = tempo
  sections
}

// X is the quicker ending at the marked tempos, and Y is once X has slowed down.
pub fn two_endings() -> Score {
  Score([
    Section { ..section("A", 8, "X Y"), slowest_tempo: 50 },
    Section { ..section("X", 2, is_ending: true), slowest_tempo: 50 },
    Section { ..section("Y", 3, is_ending: true), beats_per_bar: 3 },
  ])
}

// The search gives up on this for 495 s, though its longest route at any pace lasts 472,782 ms.
pub fn rondo() -> Score {
  Score([
    ranged(Section { ..section("A", 4, "B C D E F G H I J", 6), tempo: 116 }, 109, 121),
    ranged(Section { ..section("B", 12, "C D G A", 2), tempo: 120 }, 116, 125),
    ranged(Section { ..section("C", 16, "C D E I A", 3, is_ending: true), tempo: 120 }, 114, 128),
    ranged(Section { ..section("D", 12, "D E F H J A", 2, is_ending: true), tempo: 120 }, 113, 124),
    ranged(Section { ..section("E", 4, "E F A", 2), tempo: 108 }, 105, 111),
    ranged(Section { ..section("F", 8, "G J A", 3), tempo: 116 }, 113, 122),
    ranged(Section { ..section("G", 12, "G H I A", 3), tempo: 112 }, 110, 120),
    ranged(Section { ..section("H", 8, "I A", 1, is_ending: true), tempo: 108 }, 102, 115),
    ranged(Section { ..section("I", 8, "J A", 2), tempo: 116 }, 114, 122),
    ranged(Section { ..section("J", 8, "", 3, is_ending: true), tempo: 112 }, 107, 115),
  ])
}
