// When no route is found to fit, finds the lengths that come nearest to the time allowed.
import sql { Row }
import ./allowance { Allowance }
import ./paces
import ./positions { Piece }
import ./rules { TimeAllowed, includes, longest_route, playable, total_length, total_milliseconds }
import ./score { Pace, millisecond, to_milliseconds }
import ./search { Goal }

// A length is in milliseconds, and is none if no route was found on that side. The defaults say
// that nothing is known.
pub data Nearest {
  shorter: Int? = none,
  longer: Int? = none,
  // False if the budget ran out, so that there may be nearer lengths.
  are_exact: Bool = false,
}

pub Nearest is Row {
  shorter as "nearest_shorter_milliseconds"
  longer as "nearest_longer_milliseconds"
  are_exact as "nearest_are_exact"
}

type Side = shorter | longer

// `after_paces` is what the search for a route has left.
pub fn lengths(piece: Piece, time: TimeAllowed, after_paces: Allowance) -> Nearest {
  claim are_true(piece, time, result)

  // If every route is too short, the nearest is at the slowest pace, and finding it first narrows
  // the other searches. The same goes for the fastest, if every route is too long.
  slowest_first = paces.to_try(piece.score).sorted()
  fastest_first = slowest_first.reversed()

  var allowance = after_paces.for_nearest(searches: slowest_first.size + fastest_first.size)
  shorter = on_side(piece, time, :shorter, slowest_first, edit allowance)
  longer = on_side(piece, time, :longer, fastest_first, edit allowance)
  Nearest {
    shorter: shorter.milliseconds,
    longer: longer.milliseconds,
    are_exact: shorter.is_exact and longer.is_exact,
  }
}

data Best { milliseconds: Int?, is_exact: Bool }

fn on_side(
  piece: Piece,
  time: TimeAllowed,
  side: Side,
  to_try: [Pace],
  edit allowance: Allowance,
) -> Best {
  claim is_real(piece, time, side, result.milliseconds)
  claim if result.is_exact {
    every pace in to_try { none_is_nearer(piece, pace, time, side, result.milliseconds) }
  }

  var best = Best { milliseconds: none, is_exact: true }
  for at, pace in to_try {
    invariant if best.is_exact {
      every done in to_try[..at] { none_is_nearer(piece, done, time, side, best.milliseconds) }
    }

    allowance.top_up()
    paced = piece.at_pace(pace)
    goal = nearer_than(best.milliseconds, time, side)
    found = search.closest(paced, [0], goal, edit allowance.budget)
    prove every order: List<Size> {
      if is_route_of_any_length(piece, pace, order) {
        0 <= total_length(paced.score, order) <= longest_route
      }
    } by {
      rules.no_route_is_longer(paced.score, order)
    }

    best.is_exact = best.is_exact and found.is_complete
    if found.order is some(order) {
      best.milliseconds = to_milliseconds(rules.length_of(paced.score, order))
    }
  }

  best
}

// The lengths between the time allowed and the best so far. They're compared as they're shown, to
// the nearest millisecond.
fn nearer_than(best: Int?, time: TimeAllowed, side: Side) -> Goal {
  close_enough = millisecond - 1
  match side {
    :shorter => {
      target = time.shortest() - 1
      shortest = if best is some(known) { known * millisecond + millisecond / 2 } else { 0 }
      Goal { target, shortest, longest: target, close_enough }
    }
    :longer => {
      target = time.longest() + 1
      longest = if best is some(known) {
        known * millisecond - millisecond / 2 - 1
      } else {
        longest_route
      }

      Goal { target, shortest: target, longest, close_enough }
    }
  }
}

// ## What the lengths mean

// Each length is that of a real route. If they're called exact, no route at any pace is nearer, and
// none is on a side that has no length.
pub spec fn are_true(piece: Piece, time: TimeAllowed, told: Nearest) -> Bool {
  is_real(piece, time, :shorter, told.shorter)
    and is_real(piece, time, :longer, told.longer)
    and if told.are_exact {
      every pace: Pace {
        none_is_nearer(piece, pace, time, :shorter, told.shorter)
          and none_is_nearer(piece, pace, time, :longer, told.longer)
      }
    }
}

spec fn is_real(piece: Piece, time: TimeAllowed, side: Side, told: Int?) -> Bool {
  milliseconds = told else return true
  gap(time, side, milliseconds) > 0 and any pace: Pace {
    any order: List<Size> {
      is_route_of_any_length(piece, pace, order)
        and total_milliseconds(piece.score.at_pace(pace), order) == milliseconds
    }
  }
}

spec fn none_is_nearer(
  piece: Piece,
  pace: Pace,
  time: TimeAllowed,
  side: Side,
  told: Int?,
) -> Bool {
  every order: List<Size> {
    if is_route_of_any_length(piece, pace, order) {
      is_no_nearer(time, side, total_milliseconds(piece.score.at_pace(pace), order), told)
    }
  }
}

spec fn is_no_nearer(time: TimeAllowed, side: Side, milliseconds: Int, told: Int?) -> Bool {
  gap(time, side, milliseconds) <= 0
    or (told is some(nearest) and gap(time, side, nearest) <= gap(time, side, milliseconds))
}

// It keeps every rule but the one about time.
spec fn is_route_of_any_length(piece: Piece, pace: Pace, order: [Size]) -> Bool {
  playable(piece.score.at_pace(pace), order) and includes(order, piece.passage)
}

// How far a length lies beyond that end of the time allowed.
spec fn gap(time: TimeAllowed, side: Side, milliseconds: Int) -> Int {
  match side {
    :shorter => (time.seconds - time.seconds_under) * 1_000 - milliseconds
    :longer => milliseconds - (time.seconds + time.seconds_over) * 1_000
  }
}
