import ./samples { canon, section }

expect Section { letter: "A", bars: 8, tempo: 60 }.length() == 32 * second
expect Section { letter: "A", bars: 16, beats_per_bar: 3, tempo: 90 }.length() == 48 * 666_666_667
expect to_milliseconds(Section { letter: "A", bars: 2, tempo: 72 }.length()) == 6_667

test "rounding doesn't build up over repeats" {
  expect to_milliseconds(900 * Section { letter: "A", bars: 2, tempo: 72 }.length()) == 6_000_000
}

test "joins keep the arranger's order" {
  expect canon().successors == [[1, 0, 3], [2, 1, 3], [3, 0], []]
}

test "a score needs sections, each with its own letter, and joins between them" {
  expect Score([]) fails :section_count
  expect Score(List.filled_by(65, i => section("S{i}", 4))) fails :section_count
  expect Score(List.filled_by(64, i => section("S{i}", 4))).sections.size == 64
  expect Score([section("A", 4), section("A", 8)]) fails :duplicate_letter("A")
  expect Score([section("A", 4, "B")]) fails :unknown_letter("B")
}

test "a tempo is rounded to a whole number, with a half going up, and then held within its range" {
  c = Section { letter: "C", bars: 1, tempo: 90, slowest_tempo: 84, fastest_tempo: 96 }
  expect c.tempo_at(100) == 90 and c.tempo_at(96) == 86 and c.tempo_at(104) == 94
  expect c.tempo_at(95) == 86 and c.tempo_at(105) == 95
  expect c.tempo_at(92) == 84 and c.tempo_at(120) == 96
}

test "an end of a range that's left out counts as the marked tempo" {
  a = Section { letter: "A", bars: 1, tempo: 72 }
  pace: Pace = each(80..=120)
  expect a.tempo_at(pace) == 72
  expect 66 <= Section { ..a, slowest_tempo: 66 }.tempo_at(pace) <= 72
  expect 72 <= Section { ..a, fastest_tempo: 76 }.tempo_at(pace) <= 76
}
