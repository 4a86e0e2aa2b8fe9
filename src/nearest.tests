import ./samples { about, air, letters, section }
import ./score { Score, Section }
import ./search { Budget }

// The search for a route has spent nothing, so these searches have the whole budget.
fn lengths_for(piece: Piece, time: TimeAllowed, budget: Budget = Budget {}) -> Nearest {
  lengths(piece, time, Allowance.for_paces(budget, paces: 1))
}

fn exact_lengths(shorter: Int?, longer: Int?) -> Nearest {
  Nearest { shorter, longer, are_exact: true }
}

test "the nearest lengths are at any pace, and one that doesn't exist is left out" {
  piece = Piece(air(), letters("B C"))
  expect lengths_for(piece, about(100)) == exact_lengths(91_896, 106_289)
  expect lengths_for(piece, about(60)) == exact_lengths(none, 81_026)
  expect lengths_for(piece, about(300)) == exact_lengths(150_078, none)
  expect lengths_for(Piece(air(), letters("A A A")), about(100)) == exact_lengths(none, none)
}

test "with no ranges, they're at the marked tempos" {
  music =
    Score(air().sections.map(each => Section { ..each, slowest_tempo: none, fastest_tempo: none }))
  expect lengths_for(Piece(music, letters("B C")), about(100)) == exact_lengths(85_333, 112_000)
}

test "a length may miss the time allowed by one millisecond" {
  // 1.001 s and 0.999 s, to the nearest millisecond.
  beat = Section { ..section("A", 1), beats_per_bar: 1 }
  music = Score([
    Section { ..beat, tempo: 120, followed_by: letters("Over Under") },
    Section { ..beat, letter: "Over", bars: 3, tempo: 359, is_ending: true },
    Section { ..beat, letter: "Under", bars: 3, tempo: 361, is_ending: true },
  ])
  expect lengths_for(Piece(music, []), about(1, margin: 0)) == exact_lengths(999, 1_001)
}

test "a length is found however far it is from the time allowed" {
  music = Score(List.filled_by(64, i => Section {
    ..section("S{i}", 1_000, "S{(i + 1) % 64}", max_plays: 16, is_ending: i == 63),
    beats_per_bar: 32,
    tempo: 10,
  }))

  expect lengths_for(Piece(music, letters("S63 S0")), about(1))
    == exact_lengths(none, 128 * 192_000_000)
}

test "wherever the budget runs out, a farther length isn't called exact" {
  (piece, time) = (Piece(air(), []), about(115, margin: 0))
  best = lengths_for(piece, time)
  var farther = 0, exact = 0
  for work in 0..100_000 by 250 {
    found = lengths_for(piece, time, Budget { work })
    if found.are_exact {
      expect found == best
      exact += 1
    } else if found.shorter is some(length) and length != best.shorter {
      farther += 1
    }
  }

  expect farther > 0 and exact > 0
}
