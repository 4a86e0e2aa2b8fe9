import random
import ./model
import ./samples { about, air, canon, letters, ranged, section, two_endings }
import ./score { Section }

test "a plan is the closest route, in letters" {
  expect plan(Piece(canon(), letters("B C")), about(70)).route == letters("A B C D")
}

test "a passage has to be made of the arrangement's own letters and joins" {
  expect Piece(canon(), letters("B Z")) fails :unknown_letter("Z")
  expect Piece(canon(), letters("A C")) fails :unapproved_join("A", "C")
}

test "no route fits a passage that goes past a repeat limit" {
  expect plan(Piece(canon(), letters("A A A")), about(56))
    == Plan { route: none, is_complete: true, nearest: Nearest { are_exact: true } }
}

test "a search that gave up isn't reported as no route" {
  given_up = plan(Piece(canon(), []), about(120), Budget { work: 1 })
  expect answer(canon(), [], about(120), given_up, is_revised: false) is :undecided(_)
}

test "wherever the budget runs out, a worse route isn't called the closest" {
  time = TimeAllowed { seconds: 120, seconds_under: 100, seconds_over: 0 }
  var worse_routes = 0, closest_routes = 0
  for work in 0..5_000 by 50 {
    made = plan(Piece(canon(), []), time, Budget { work })
    match answer(canon(), [], time, made, is_revised: false) {
      :route(sheet, is_closest) => {
        expect sheet.milliseconds == 120_000 or not is_closest
        if sheet.milliseconds < 120_000 { worse_routes += 1 }
        if is_closest { closest_routes += 1 }
      }
      :undecided(_) => {}
      :no_route(_) | :outdated => panic("a route fits, and nothing was revised")
    }
  }

  expect worse_routes > 0 and closest_routes > 0
}

test "a saved route is judged by the whole of the passage" {
  saved = Plan { route: letters("A B C D"), is_complete: true }
  expect answer(canon(), letters("B C A"), about(72), saved, is_revised: false) is :outdated
  expect answer(canon(), letters("A B C"), about(72), saved, is_revised: false) is :route(sheet, _)
    and sheet.cues.map(cue => cue.quickest_ending.includes_passage) == [false, false, true, true]
}

test "a route outlasts a revision only if it still keeps every rule" {
  made = plan(Piece(canon(), letters("D")), about(24))
  expect answer(canon(), letters("D"), about(24), made, is_revised: false) is :route(_, true)

  coda = section("D", 2, is_ending: true)
  reordered = Score([section("A", 5, "D"), section("New", 1), coda])
  expect answer(reordered, letters("D"), about(24), made, is_revised: true) is :route(sheet, false)
    and sheet.bars == 7

  for revised in [
    Score([section("A", 4), coda]),                  // The join is withdrawn.
    Score([section("A", 4, "D"), section("D", 2)]),  // D isn't an ending.
    Score([section("A", 8, "D"), coda]),             // It's too long.
    Score([section("A", 6, is_ending: true)]),       // D has gone.
    Score([coda, section("A", 4, "D")]),             // A isn't the opening.
  ] {
    expect answer(revised, letters("D"), about(24), made, is_revised: true) is :outdated
  }
}

fn closest_sheet(music: Score, passage: Str, time: TimeAllowed) -> CueSheet {
  made = plan(Piece(music, letters(passage)), time)
  :route(sheet, true) =
    answer(music, letters(passage), time, made, is_revised: false) else panic("a route fits")
  sheet
}

test "the pace is the one nearest 100 at which a route fits" {
  for (seconds, pace, order, bars, milliseconds, tempos) in [
    (110, 100, "A B C A Coda", 38, 112_000, "72 72 90 60"),
    (94, 95, "A B C Coda", 30, 89_587, "68 68 86 60"),
    (154, 92, "A B B C A Coda", 46, 150_078, "66 66 84 60"),
  ] {
    sheet = closest_sheet(air(), "B C", about(seconds))
    expect sheet.pace == pace and sheet.order.join(" ") == order
    expect sheet.bars == bars and sheet.milliseconds == milliseconds
    expect sheet.tempos.map(given => "{given.tempo}").join(" ") == tempos
  }
}

test "of two paces that are equally near 100, the slower is taken" {
  music = Score([
    ranged(Section { ..section("A", 24, "B", is_ending: true), tempo: 100 }, 90, 110),
    ranged(Section { ..section("B", 2, is_ending: true), tempo: 100 }, 90, 110),
  ])
  expect rules.fits(music.at_pace(103), [0, 1], [], about(60, margin: 1))
  sheet = closest_sheet(music, "", about(60, margin: 1))
  expect sheet.order == ["A"] and sheet.pace == 97 and sheet.milliseconds == 59_381
}

test "the quickest ending is the quickest at the chosen pace" {
  sheet = closest_sheet(two_endings(), "", about(48, margin: 0))
  expect sheet.order == ["A", "X"] and sheet.pace == 84 and sheet.milliseconds == 48_000
  expect sheet.cues[0].quickest_ending.order == ["Y"]
  expect sheet.cues[0].quickest_ending.milliseconds == 9_000
  expect sheet.tempos.map(given => given.tempo) == [50, 50, 60]
}

test "a section with only a slowest tempo is never played above its marked one" {
  music = Score([Section { ..section("A", 18, is_ending: true), tempo: 72, slowest_tempo: 66 }])
  expect plan(Piece(music, []), about(58, margin: 1)).route is none
  expect closest_sheet(music, "", about(64, margin: 1)).tempos[0].tempo == 68
}

// The only route that lasts a minute is A B End. The decoys are just too short at pace 100, where
// they're tried first, and too long at pace 99, where they're tried last.
fn with_decoys(end: Section) -> Piece {
  decoys = List.filled_by(6, i => {
    ranged(Section { ..section("D{i}", 55, is_ending: true), beats_per_bar: 1, tempo: 59 }, 58, 59)
  })

  Piece(Score([section("A", 1, "D0 D1 D2 D3 D4 D5 B"), section("B", 1, "End"), end] + decoys), [])
}

test "a route that's found at another pace keeps the marked tempos, if it fits at them" {
  piece = with_decoys(section("End", 13, is_ending: true))
  var found_elsewhere = 0
  for work in 0..2_000 by 10 {
    made = plan(piece, about(60, margin: 0), Budget { work })
    expect made.route is not none or not made.is_complete
    if made.route is none { continue }
    expect made.route == letters("A B End") and made.pace == 100

    var budget = Budget { work }
    if closest_fit(piece, about(60, margin: 0), edit budget).order is none {
      expect not made.is_complete
      found_elsewhere += 1
    }
  }

  expect found_elsewhere > 0
}

test "a route isn't called the closest if the search gave up at a preferred pace" {
  // Here End is marked at 61, so it only fits at pace 99.
  piece = with_decoys(ranged(Section { ..section("End", 13, is_ending: true), tempo: 61 }, 60, 61))
  var unsure = 0
  for work in 0..2_000 by 10 {
    made = plan(piece, about(60, margin: 0), Budget { work })
    expect made.route is not none or not made.is_complete
    if made.route is none { continue }
    expect made.route == letters("A B End") and made.pace == 99

    var budget = Budget { work }
    if not closest_fit(piece, about(60, margin: 0), edit budget).is_complete {
      expect not made.is_complete
      unsure += 1
    }
  }

  expect unsure > 0 and plan(piece, about(60, margin: 0)).is_complete
}

test "if only the search for the nearest lengths runs out, the answer is still no route" {
  var inexact = 0
  for work in 0..20_000 by 100 {
    made = plan(Piece(air(), letters("B C")), about(100), Budget { work })
    match answer(air(), letters("B C"), about(100), made, is_revised: false) {
      :no_route(lengths) => if not lengths.are_exact { inexact += 1 }
      :undecided(lengths) => expect not lengths.are_exact
      :route(_, _) | :outdated => panic("no route fits, and nothing was revised")
    }
  }

  expect inexact > 0
}

test "an undecided's lengths aren't called exact, even if the search for them finished" {
  given_up = Plan {
    route: none,
    is_complete: false,
    nearest: Nearest { shorter: 24_000, are_exact: true },
  }

  expect answer(canon(), [], about(30), given_up, is_revised: false)
    == :undecided(Nearest { shorter: 24_000 })
}

// Five to ten sections of under 30 s, each at a tempo of its own. Any may follow any other or end a
// route, so there are routes near every time up to ten minutes, and too many to try.
fn random_medley(edit rng: random.Rng) -> Score {
  count = 5 + rng.below(6)
  joins = List.filled_by(count, i => "S{i}").join(" ")
  medley = Score(List.filled_by(count, i => Section {
    ..section("S{i}", 4 + rng.below(3), joins, max_plays: 16, is_ending: true),
    tempo: 55 + rng.below(40),
  }))

  with_ranges(medley, spread: rng.below(3))
}

test "a planner whose search gives up is still told of a route close by on each side" (seed: u32) {
  var rng = random.new(seed)
  (music, time) = (random_medley(edit rng), about(100 + rng.below(400), margin: 0))
  made =
    plan(Piece(music, letters(["", "S3", "S1 S4"][rng.below(3)])), time, Budget { work: 1_000_000 })
  if made.route is not none { return }

  wanted = time.seconds * 1_000
  expect made.nearest.shorter is some(shorter) and wanted - 30_000 < shorter < wanted
  expect made.nearest.longer is some(longer) and wanted < longer < wanted + 30_000
}

test "the pace and the nearest lengths agree with a list of every route at every pace" (seed: u32) {
  var rng = random.new(seed)
  for _ in 0..4 {
    sections = model.random_ranged_sections(edit rng)
    passage = model.random_passage(sections, edit rng)
    (seconds, under, over) = (1 + rng.below(40), rng.below(3), rng.below(3))
    time = TimeAllowed { seconds, seconds_under: under, seconds_over: over }
    made = plan(Piece(Score(sections), passage), time)
    expect made.is_complete
    match model.verdict(sections, passage, (seconds - under) * 1_000, (seconds + over) * 1_000) {
      :fits(pace) => expect made.route is not none and made.pace == pace
      :nothing_fits(shorter, longer) => expect made.route is none
        and made.nearest == Nearest { shorter, longer, are_exact: true }
    }
  }
}

// Variations of 16 s over one ground bass, so that any may follow any other. The coda lasts 9.6 s.
fn over_a_ground(variations: Int, intro_bars: Int) -> Score {
  joins = List.filled_by(variations, i => "V{i}").join(" ") + " Coda"
  var sections = [section("Intro", intro_bars, "V0 Intro", max_plays: 2)]
    + List.filled_by(variations, i => section("V{i}", 4, joins, max_plays: 2))
  sections.push(Section { letter: "Coda", bars: 2, tempo: 50, is_ending: true })
  Score(sections)
}

test "a route is found that needs the introduction repeated, whatever the variations' order" {
  music = over_a_ground(variations: 12, intro_bars: 2)
  made = plan(Piece(music, []), about(140))
  expect answer(music, [], about(140), made, is_revised: false) is :route(sheet, true)
    and sheet.milliseconds == 137_600
}

test "no route fits a time that falls between two numbers of variations" {
  music = over_a_ground(variations: 26, intro_bars: 4)
  expect plan(Piece(music, []), about(130)) == Plan {
    route: none,
    is_complete: true,
    nearest: Nearest { shorter: 121_600, longer: 137_600, are_exact: true },
  }
}

test "a route is found that needs a variation kept back, as the way out of an interlude" {
  var sections = over_a_ground(variations: 20, intro_bars: 4).sections
  for edit each in sections[1..=20] { each.followed_by.push("Interlude") }
  music = Score(sections + [section("Interlude", 2, "V1")])
  made = plan(Piece(music, []), about(290))
  expect answer(music, [], about(290), made, is_revised: false) is :route(sheet, true)
    and sheet.milliseconds == 289_600
}

// Up to 28 variations, most of which may follow each other. Around them are an introduction and two
// codas, and perhaps an interlude and a bridge, each of its own length.
fn random_variations(edit rng: random.Rng) -> Score {
  (count, tempo) = (8 + rng.below(21), 56 + rng.below(40))
  (has_interlude, has_bridge) = (rng.below(2) == 0, rng.below(2) == 0)
  (is_any_order, has_doubles) = (rng.below(2) == 0, rng.below(2) == 0)
  var sections: List<Section> = [
    section("Intro", 1 + rng.below(4), "V0 Intro", max_plays: 1 + rng.below(3)),
  ]
  for i in 0..count {
    var joins = if has_bridge { "Bridge" } else { "Coda Close" }
    if has_interlude { joins.add(" Interlude") }
    for next in 0..count {
      if is_any_order or next == i + 1 or rng.below(4) > 0 { joins.add(" V{next}") }
    }

    bars = if has_doubles and rng.below(3) == 0 { 8 } else { 4 }
    sections.push(section("V{i}", bars, joins, max_plays: 1 + rng.below(3)))
  }

  for edit each in sections {
    each.tempo = tempo
    rng.shuffle(edit each.followed_by)
  }

  Score(
    sections + [
      section("Interlude", 1 + rng.below(5), "V0 V1 V2", max_plays: 1 + rng.below(2)),
      section("Bridge", 1 + rng.below(3), "Coda Close"),
      Section { letter: "Coda", bars: 2 + rng.below(3), tempo: tempo - 10, is_ending: true },
      Section { letter: "Close", bars: 1, tempo: tempo - 20, is_ending: true },
    ]
  )
}

// Each section may be played up to `spread` slower or faster.
fn with_ranges(music: Score, spread: Int) -> Score {
  Score(music.sections.map(each => ranged(each, each.tempo - spread, each.tempo + spread)))
}

test "with ranges too, every search of a set of variations finishes at the default margins" (
  seed: u32,
) {
  var rng = random.new(seed)
  music = with_ranges(random_variations(edit rng), spread: 1 + rng.below(20))
  made = plan(Piece(music, letters(["", "V3", "V5 V6"][rng.below(3)])), about(30 + rng.below(271)))
  expect made.is_complete and (made.route is not none or made.nearest.are_exact)
}

// The claims say that a search which finishes is right, and they'd all hold if none ever did.
test "every search of a set of variations finishes, for a procession of up to five minutes" (
  seed: u32,
) {
  var rng = random.new(seed)
  music = random_variations(edit rng)
  passage = letters(["", "V3", "V5 V6"][rng.below(3)])
  time = TimeAllowed {
    seconds: 30 + rng.below(271),
    seconds_under: rng.below(6),
    seconds_over: rng.below(6),
  }

  made = plan(Piece(music, passage), time)
  expect made.is_complete
  if answer(music, passage, time, made, is_revised: false) is :route(sheet, _) {
    expect sheet.passage_endings_are_quickest
  }
}
