import random
import ./model
import ./positions { Piece }
import ./score { Score }
import ./search { Budget }

const warning: Str = "There may be quicker endings with the passage."
const edition = Edition { procession_revision: 1, arrangement_revision: 1, title: "Air" }

// A long route leaves the most to cut, and the budgets run from none to plenty.
test "players are given the quickest endings with the passage, or else are warned" (seed: u32) {
  var rng = random.new(seed)
  time = TimeAllowed { seconds: 3_600, seconds_under: 3_600, seconds_over: 0 }
  for _ in 0..10 {
    sections = model.random_sections(edit rng)
    passage = model.random_passage(sections, edit rng)
    piece = Piece(Score(sections), passage)
    letters = planning.plan(piece, time).route else continue
    order = score.indexes_of(sections, letters)
    routes = model.all_routes(sections).filter(route => route.has_passage(passage))
    for work in [0, rng.below(2_000), rng.below(20_000), 1_000_000] {
      sheet = CueSheet.of(piece, 100, order, time, Budget { work }) else panic("it's a route")
      is_warned = of("Bride", time, :route(sheet, is_closest: true), edition).lines().has(warning)
      for at, cue in sheet.cues {
        played = sheet.order[..at + 1]
        ways_on = model.ways_on(routes, played)
        ending = cue.ending_with_passage else cue.quickest_ending
        expect is_warned or model.is_quickest(ways_on, played + ending.order)
      }

      expect is_warned == not sheet.passage_endings_are_quickest
    }
  }
}
