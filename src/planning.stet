// Turns a planner's question into a plan, which is saved, and a plan into the answer that's shown.
import ./allowance { Allowance }
import ./cue_sheet { CueSheet, has_approved_tempos, is_sheet_of }
import ./nearest { Nearest }
import ./paces { is_preferred }
import ./positions { Piece }
import ./rules { TimeAllowed, fitting, spells, total_length }
import ./score { Letter, Pace, Score, marked_pace, second }
import ./search { Budget, Goal }

// All that's kept of a search. Tempos, bars, times and endings are worked out whenever a plan is
// shown.
pub data Plan {
  route: List<Letter>?,
  is_complete: Bool,
  pace: Pace = marked_pace,
  nearest: Nearest = Nearest {},
}

pub type Answer =
  | route(sheet: CueSheet, is_closest: Bool)
  | no_route(Nearest)
  // The budget ran out before a route was found or ruled out, so the lengths are never exact.
  | undecided(Nearest)
  // The arrangement has been revised, and what was found before may no longer be true.
  | outdated

// Which kind of answer it is, and the words that say so in the JSON and on the printed sheet.
pub table Outcome | message: Literal {
  route           | "This route fits the time allowed."
  no_route        | "No route fits the time allowed."
  undecided       | "There were too many routes to try, and none that was tried fits. Allow wider margins."
  outdated        | "The arrangement has changed, so this procession has to be planned again."
}

pub fn Answer.outcome(self) -> Outcome {
  match self {
    :route(_, _) => :route
    :no_route(_) => :no_route
    :undecided(_) => :undecided
    :outdated => :outdated
  }
}

// No procession can be timed more finely than this.
const on_time = second / 2

pub fn plan(piece: Piece, time: TimeAllowed, budget: Budget = Budget {}) -> Plan {
  // Nobody is told that no route fits when one does.
  claim if result.is_complete and result.route is none {
    every pace: Pace { none_fits(piece, pace, time) }
  }

  claim if result.route is none { nearest.are_true(piece, time, result.nearest) }

  claim if result.route is some(letters) {
    is_choice(piece, time, letters, result.pace, result.is_complete)
  }

  to_try = paces.to_try(piece.score)
  var allowance = Allowance.for_paces(budget, to_try.size), is_complete = true
  for at, pace in to_try {
    invariant if is_complete {
      every done in to_try[..at] { none_fits(piece, done, time) }
    }

    allowance.top_up()
    found = closest_fit(piece.at_pace(pace), time, edit allowance.budget)
    is_complete = is_complete and found.is_complete
    order = found.order else continue

    // A search that gave up may have missed this very route.
    preferred = to_try[..at].first_where(earlier => {
      rules.fits(piece.score.at_pace(earlier), order, piece.passage, time)
    })

    route = order.map(index => piece.score.sections[index].letter)
    return Plan { route, is_complete, pace: preferred else pace }
  }

  Plan { route: none, is_complete, nearest: nearest.lengths(piece, time, allowance) }
}

fn closest_fit(piece: Piece, time: TimeAllowed, edit budget: Budget) -> search.Found {
  claim if result.is_complete and result.order is none {
    every order: List<Size> { not fitting(piece.score, order, piece.passage, time) }
  }

  claim if result.order is some(order) {
    fitting(piece.score, order, piece.passage, time)
      and if result.is_complete { is_closest_route(piece, time, order) }
  }

  goal = Goal {
    target: time.expected(),
    shortest: time.shortest(),
    longest: time.longest(),
    close_enough: on_time,
  }

  search.closest(piece, [0], goal, edit budget)
}

// `music` is the arrangement as it is now, and `is_revised` says if the plan is from before that. A
// route keeps its pace, and stands for as long as it keeps the rules.
pub fn answer(
  music: Score,
  passage: [Letter],
  time: TimeAllowed,
  plan: Plan,
  is_revised: Bool,
) -> Answer {
  claim (result is :no_route(_)) == (plan.route is none and plan.is_complete and not is_revised)
  claim if result is :no_route(lengths) { lengths == plan.nearest }
  claim (result is :undecided(_))
    == (plan.route is none and not plan.is_complete and not is_revised)
  claim if result is :undecided(lengths) {
    lengths.shorter == plan.nearest.shorter
      and lengths.longer == plan.nearest.longer
      and not lengths.are_exact
  }

  claim if result is :route(sheet, is_closest) {
    plan.route is some(letters)
      and sheet.order == letters
      and sheet.pace == plan.pace
      and is_closest == (plan.is_complete and not is_revised)
      and keeps_the_rules(music, passage, time, sheet)
  }

  // A saved route that still fits is shown.
  claim if plan.route is some(letters)
      and spells_fitting_route(music.at_pace(plan.pace), passage, time, letters) {
    result is :route(_, _)
  }

  letters = plan.route else {
    return if is_revised {
      :outdated
    } else if plan.is_complete {
      :no_route(plan.nearest)
    } else {
      :undecided(Nearest { ..plan.nearest, are_exact: false })
    }
  }

  piece = Piece(music, passage) catch _ { return :outdated }
  order = score.indexes_of(music.sections, letters) catch _ { return :outdated }
  sheet = CueSheet.of(piece, plan.pace, order, time) else return :outdated
  :route(sheet, is_closest: plan.is_complete and not is_revised)
}

// ## What plans and answers mean

// All that an answer tells a planner is true of this music.
pub spec fn is_true(music: Score, passage: [Letter], time: TimeAllowed, told: Answer) -> Bool {
  any piece: Piece {
    piece.score == music and spells(music, piece.passage, passage) and match told {
      :route(sheet, is_closest) => keeps_the_rules(music, passage, time, sheet)
        and is_choice(piece, time, sheet.order, sheet.pace, is_closest)
      :no_route(lengths) => nearest.are_true(piece, time, lengths)
        and every pace: Pace { none_fits(piece, pace, time) }
      :undecided(lengths) => nearest.are_true(piece, time, lengths) and not lengths.are_exact
      :outdated => false
    }
  }
}

// The sheet is that of such a route, and its tempos, bars, times and endings are right for this
// music at its pace.
pub spec fn keeps_the_rules(
  music: Score,
  passage: [Letter],
  time: TimeAllowed,
  sheet: CueSheet,
) -> Bool {
  has_approved_tempos(music, sheet) and any piece: Piece {
    piece.score == music and spells(music, piece.passage, passage) and any order: List<Size> {
      fits_at(piece, sheet.pace, order, time)
        and is_sheet_of(piece.at_pace(sheet.pace), order, sheet)
    }
  }
}

// The route fits at this pace, and at no preferred one. If it's called the closest, it's that at
// this pace, and no other route fits at a preferred one either.
spec fn is_choice(
  piece: Piece,
  time: TimeAllowed,
  letters: [Text],
  chosen: Pace,
  is_closest: Bool,
) -> Bool {
  any order: List<Size> {
    spells(piece.score, order, letters)
      and fits_at(piece, chosen, order, time)
      and (if is_closest { is_closest_route(piece.at_pace(chosen), time, order) })
      and every pace: Pace {
        if is_preferred(pace, chosen) {
          not fits_at(piece, pace, order, time) and if is_closest { none_fits(piece, pace, time) }
        }
      }
  }
}

// No route that fits is closer to the expected time, unless this one is within half a second.
spec fn is_closest_route(piece: Piece, time: TimeAllowed, order: [Size]) -> Bool {
  every other: List<Size> {
    if fitting(piece.score, other, piece.passage, time) {
      miss(piece, time, order) <= max(miss(piece, time, other), 500_000_000)
    }
  }
}

spec fn miss(piece: Piece, time: TimeAllowed, order: [Size]) -> Int {
  (total_length(piece.score, order) - time.seconds * 1_000_000_000).abs()
}

// The letters are a route through this music, with this passage, that fits this time.
pub spec fn spells_fitting_route(
  music: Score,
  passage: [Letter],
  time: TimeAllowed,
  letters: [Text],
) -> Bool {
  any order: List<Size> {
    any run: List<Size> {
      spells(music, order, letters)
        and spells(music, run, passage)
        and fitting(music, order, run, time)
    }
  }
}

spec fn fits_at(piece: Piece, pace: Pace, order: [Size], time: TimeAllowed) -> Bool {
  fitting(piece.score.at_pace(pace), order, piece.passage, time)
}

spec fn none_fits(piece: Piece, pace: Pace, time: TimeAllowed) -> Bool {
  every order: List<Size> { not fits_at(piece, pace, order, time) }
}
