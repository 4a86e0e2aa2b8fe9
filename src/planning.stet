// Turns a planner's question into a plan, which is saved, and a plan into the answer that's shown.
import ./cue_sheet { CueSheet, is_sheet_of }
import ./positions { Piece }
import ./rules { TimeAllowed, fitting, spells, total_length }
import ./score { Letter, Score, second }
import ./search { Budget, Goal }

// All that's kept of a search. Bars, times and endings are worked out whenever a plan is shown.
pub data Plan { route: List<Letter>?, is_complete: Bool }

pub type Answer =
  | route(sheet: CueSheet, is_closest: Bool)
  | no_route
  // The budget ran out before a route was found or ruled out.
  | undecided
  // The arrangement has been revised, and what was found before may no longer be true.
  | outdated

// No procession can be timed more finely than this.
const on_time = second / 2

pub fn plan(piece: Piece, time: TimeAllowed, budget: Budget = Budget {}) -> Plan {
  // Nobody is told that no route fits when one does.
  claim if result.is_complete and result.route is none {
    every order: List<Size> { not fitting(piece.score, order, piece.passage, time) }
  }

  claim if result.route is some(letters) {
    any order: List<Size> {
      spells(piece.score, order, letters)
        and fitting(piece.score, order, piece.passage, time)
        and if result.is_complete { is_closest_route(piece, time, order) }
    }
  }

  goal = Goal {
    target: time.expected(),
    shortest: time.shortest(),
    longest: time.longest(),
    close_enough: on_time,
  }

  var budget_left = budget
  found = search.closest(piece, [0], goal, edit budget_left)
  order = found.order else return Plan { route: none, is_complete: found.is_complete }
  Plan {
    route: order.map(index => piece.score.sections[index].letter),
    is_complete: found.is_complete,
  }
}

// No route that fits is closer to the expected time, unless this one is within half a second.
spec fn is_closest_route(piece: Piece, time: TimeAllowed, order: [Size]) -> Bool {
  every other: List<Size> {
    if fitting(piece.score, other, piece.passage, time) {
      miss(piece, time, order) <= max(miss(piece, time, other), 500_000_000)
    }
  }
}

spec fn miss(piece: Piece, time: TimeAllowed, order: [Size]) -> Int {
  (total_length(piece.score, order) - time.seconds * 1_000_000_000).abs()
}

// `music` is the arrangement as it is now, and `is_revised` says if the plan is from before that. A
// route stands for as long as it keeps the rules.
pub fn answer(
  music: Score,
  passage: [Letter],
  time: TimeAllowed,
  plan: Plan,
  is_revised: Bool,
) -> Answer {
  claim (result is :no_route) == (plan.route is none and plan.is_complete and not is_revised)
  claim (result is :undecided) == (plan.route is none and not plan.is_complete and not is_revised)
  claim if result is :route(sheet, is_closest) {
    plan.route is some(letters)
      and sheet.order == letters
      and is_closest == (plan.is_complete and not is_revised)
      and keeps_the_rules(music, passage, time, sheet)
  }

  // A saved route that still fits is shown.
  claim if plan.route is some(letters) and is_route(music, passage, time, letters) {
    result is :route(_, _)
  }

  letters = plan.route else {
    return if is_revised { :outdated } else if plan.is_complete { :no_route } else { :undecided }
  }

  piece = Piece(music, passage) catch _ { return :outdated }
  order = score.indexes_of(music.sections, letters) catch _ { return :outdated }
  sheet = CueSheet.of(piece, score.marked_pace, order, time) else return :outdated
  :route(sheet, is_closest: plan.is_complete and not is_revised)
}

// The letters are a route through this music, with this passage, that fits this time.
pub spec fn is_route(music: Score, passage: [Letter], time: TimeAllowed, letters: [Text]) -> Bool {
  any order: List<Size> {
    any run: List<Size> {
      spells(music, order, letters)
        and spells(music, run, passage)
        and fitting(music, order, run, time)
    }
  }
}

// The sheet is that of such a route, and its bars, times and endings are right for this music.
pub spec fn keeps_the_rules(
  music: Score,
  passage: [Letter],
  time: TimeAllowed,
  sheet: CueSheet,
) -> Bool {
  any piece: Piece {
    piece.score == music and spells(music, piece.passage, passage) and any order: List<Size> {
      fitting(music, order, piece.passage, time) and is_sheet_of(piece, order, sheet)
    }
  }
}

// All that an answer tells a planner is true of this music.
pub spec fn is_true(music: Score, passage: [Letter], time: TimeAllowed, told: Answer) -> Bool {
  match told {
    :route(sheet, is_closest) => keeps_the_rules(music, passage, time, sheet)
      and if is_closest {
        any piece: Piece {
          piece.score == music and spells(music, piece.passage, passage) and any order: List<Size> {
            spells(music, order, sheet.order) and is_closest_route(piece, time, order)
          }
        }
      }
    :no_route => every letters: List<Text> { not is_route(music, passage, time, letters) }
    :undecided => true
    :outdated => false
  }
}
