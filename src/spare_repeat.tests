import random
import ./model
import ./samples { section, sheet_for }

fn place(sections: [Section], order: Str, passage: Str = "") -> Text {
  spare = sheet_for(Score(sections), order, passage).spare_repeat else return "none"
  "{spare.letter} at {spare.first_bar}"
}

// Each section has one bar, may follow itself, and may be played twice. C is the only ending.
fn chain() -> List<Section> {
  [
    section("A", 1, "A B", max_plays: 2),
    section("B", 1, "B C", max_plays: 2),
    section("C", 1, "C", max_plays: 2, is_ending: true),
  ]
}

test "a section that has had all its plays isn't repeated" {
  expect place(chain(), "A B C") == "C at 3"
  expect place(chain(), "A B C C") == "B at 2"
  expect place(chain(), "A B B C C") == "A at 1"
  expect place(chain(), "A A B B C C") == "none"
}

test "a repeat may come at either end of the passage, but not inside it" {
  expect place(chain(), "A B C", passage: "A B C") == "C at 3"
  expect place(chain(), "A B C C", passage: "B C") == "B at 2"
  expect place(chain(), "A B C C", passage: "A B C") == "A at 1"
}

test "a repeat doesn't take a play that a later cue's quickest ending needs" {
  for (max_plays, expected) in [(2, "none"), (3, "A at 1")] {
    // From B, the quickest ending goes back to A.
    sections = [
      section("A", 1, "A B", max_plays, is_ending: true),
      section("B", 1, "A C"),
      section("C", 8, is_ending: true),
    ]
    expect place(sections, "A B C") == expected
  }
}

test "a repeat doesn't take a play that an ending with the passage needs" {
  for (max_plays, expected) in [(2, "none"), (3, "A at 1")] {
    // From B, the quickest way to P goes back through A.
    sections = [
      section("A", 1, "A B P", max_plays),
      section("B", 1, "A C", is_ending: true),
      section("C", 8, "P"),
      section("P", 1, is_ending: true),
    ]
    expect place(sections, "A B C P", passage: "P") == expected
  }
}

// The route has the passage A B C only at its end, but the first B's own ending would complete it.
test "a repeat doesn't split a passage that an early ending would complete" {
  sections = [
    section("A", 1, "B", max_plays: 2),
    section("B", 1, "A B C", max_plays: 16),
    section("C", 1, is_ending: true),
  ]
  expect place(sections, "A B A B C", passage: "A B C") == "none"
  expect place(sections, "A B B A B C", passage: "A B C") == "B at 3"
}

test "a repeat may split the passage if it has already been heard whole" {
  sections = [
    section("A", 1, "B", max_plays: 2),
    section("B", 1, "B C", max_plays: 3),
    section("C", 1, "A", max_plays: 2, is_ending: true),
  ]
  expect place(sections, "A B C A B C", passage: "A B C") == "B at 5"
}

// These 3,836 beats last 588,644.5013 ms.
test "what a repeat adds is the nearest millisecond, however long the section is" {
  long = Section { ..section("A", 959, "A", max_plays: 2, is_ending: true), tempo: 391 }
  expect sheet_for(Score([long]), "A").spare_repeat?.milliseconds == 588_645
}

test "each spare repeat agrees with a list of every route" (seed: u32) {
  var rng = random.new(seed)
  for _ in 0..20 {
    var sections = model.random_sections(edit rng)
    passage = model.random_passage(sections, edit rng)

    // More repeats are approved, so that the limits and the passage often decide.
    for edit each in sections { each.followed_by.push_unique(each.letter) }
    routes = model.all_routes(sections)
    route = rng.choice(routes.filter(each => each.has_passage(passage))) else continue

    sheet = sheet_for(Score(sections), route.letters.join(" "), passage.join(" "))
    endings: List<List<List<Text>>> = sheet.cues.map(cue => [
      cue.quickest_ending.order,
      (cue.ending_with_passage else cue.quickest_ending).order,
    ])

    expected = model.last_spare_place(routes, passage, route.letters, endings)
    expect sheet.spare_repeat?.first_bar == expected.map(at => sheet.cues[at].first_bar)
  }
}
