import random
import ./model
import ./samples { air, any_time, canon, section, sheet_for, two_endings }

test "a sheet has the order, the bar numbers and a way out of each section" {
  sheet = sheet_for(canon(), "A B C A B", passage: "C")
  expect sheet.order == ["A", "B", "C", "A", "B"]
  expect sheet.bars == 24 and sheet.milliseconds == 96_000
  expect sheet.cues.map(cue => cue.first_bar) == [1, 5, 9, 17, 21]
  expect sheet.cues.map(cue => cue.starts_at_milliseconds) == [0, 16_000, 32_000, 64_000, 80_000]
  expect sheet.cues.map(cue => cue.quickest_ending.order.join(" ")) == ["D", "", "D", "D", ""]
  expect sheet.cues.map(cue => cue.quickest_ending.includes_passage)
    == [false, false, true, true, true]
}

test "there's no sheet for an order that breaks a rule" {
  expect CueSheet.of(samples.piece(canon()), 100, [0, 2, 3], any_time) is none
  expect CueSheet.of(samples.piece(canon(), [2]), 100, [0, 3], any_time) is none
}

test "where the quickest ending skips the passage, there's another that plays it" {
  sheet = sheet_for(canon(), "A A B B B C D", passage: "B C")
  expect sheet.cues.map(
    cue => cue.ending_with_passage.map(ending => ending.order.join(" ")) else "-"
  ) == ["B C D", "B C D", "C D", "C D", "C D", "-", "-"]
  expect sheet.passage_endings_are_quickest
}

test "with no budget left, the ending with the passage is the rest of the route" {
  var budget = Budget { work: 0 }
  piece = samples.piece(canon(), [2])
  expect rest_with_passage(piece, [0, 0, 1, 1, 2, 3], 0, edit budget) == [0, 1, 1, 2, 3]
}

test "wherever the budget runs out, a sheet doesn't call a slower ending the quickest" {
  piece = samples.piece(canon(), [1, 2])
  order: List<Size> = [0, 0, 1, 1, 1, 2, 3]
  best = sheet_for(canon(), "A A B B B C D", passage: "B C")
  var slower_sheets = 0
  for work in 0..5_000 by 50 {
    sheet = CueSheet.of(piece, 100, order, any_time, Budget { work }) else panic("it's a route")
    expect sheet.cues.all(
      cue => (cue.ending_with_passage else cue.quickest_ending).includes_passage
    )
    if sheet.cues != best.cues {
      expect not sheet.passage_endings_are_quickest
      slower_sheets += 1
    }
  }

  expect 0 < slower_sheets < 100
}

fn CueSheet.tempo_list(self) -> Text {
  @tempos.map(given => "{given.letter} {given.tempo}").join(", ")
}

test "lengths, cue times and early endings come from the tempos at the sheet's pace" {
  sheet = sheet_for(air(), "A B C Coda", passage: "B C", pace: 95)
  expect sheet.pace == 95 and sheet.bars == 30 and sheet.milliseconds == 89_587
  expect sheet.tempo_list() == "A 68, B 68, C 86, Coda 60"
  expect sheet.cues.map(cue => cue.starts_at_milliseconds) == [0, 28_235, 56_471, 81_587]
  expect sheet.cues[0].quickest_ending.milliseconds == 8_000
  expect sheet.cues[0].ending_with_passage?.milliseconds == 61_352
}

test "the quickest ending depends on the pace, and has its tempo on the sheet" {
  marked = sheet_for(two_endings(), "A X")
  expect marked.cues[0].quickest_ending.order == ["X"] and marked.tempo_list() == "A 60, X 60"

  slower = sheet_for(two_endings(), "A X", pace: 84)
  expect slower.cues[0].quickest_ending.order == ["Y"]
  expect slower.tempo_list() == "A 50, X 50, Y 60"
}

test "a section that only an ending with the passage plays has a tempo too" {
  music = Score([
    section("A", 1, "Long Short", is_ending: true),
    section("Passage", 1, is_ending: true),
    section("Unused", 1),
    section("Short", 1, "Passage"),
    section("Long", 2, "Passage"),
  ])
  sheet = sheet_for(music, "A Long Passage", passage: "Passage")
  expect sheet.tempo_list() == "A 60, Passage 60, Short 60, Long 60"
}

// The ending is the quickest of these ways on from the cue, and its bars complete that route's.
fn expect_ending(ways: [model.Route], played: [Text], bars_played: Int, ending: Ending) {
  whole = played + ending.order
  expect model.is_quickest(ways, whole)
  expect ways.any(way => way.letters == whole and way.bars == bars_played + ending.bars)
}

test "each sheet agrees with a list of every route" (seed: u32) {
  var rng = random.new(seed)
  for _ in 0..20 {
    sections = model.random_sections(edit rng)
    passage = model.random_passage(sections, edit rng)
    routes = model.all_routes(sections)
    with_passage = routes.filter(route => route.has_passage(passage))
    route = rng.choice(with_passage) else continue
    order = route.letters.map(letter => Size(letter[0] - 'A'))

    sheet = sheet_for(Score(sections), route.letters.join(" "), passage.join(" "))
    expect sheet.order == route.letters and sheet.bars == route.bars
    expect sheet.passage_endings_are_quickest
    expect (F64(sheet.milliseconds) - route.seconds * 1_000.0).abs() <= 0.501
    for at, cue in sheet.cues {
      played = route.letters[..at + 1]
      bars_played = cue.first_bar - 1 + sections[order[at]].bars
      ways_on = model.ways_on(routes, played)
      expect_ending(ways_on, played, bars_played, cue.quickest_ending)

      keeping = ways_on.filter(other => other.has_passage(passage))
      expect_ending(keeping, played, bars_played, cue.ending_with_passage else cue.quickest_ending)
    }
  }
}
