import random
import ./model
import ./samples { canon, section }
import ./score { Score, second }

fn around(seconds: Int, under: Int, over: Int) -> Goal {
  Goal {
    target: seconds * second,
    shortest: (seconds - under) * second - 1_000,
    longest: (seconds + over) * second + 1_000,
  }
}

fn find(score: Score, passage: [Size], goal: Goal, played: [Size] = [0]) -> Found {
  var budget = Budget {}
  closest(samples.piece(score, passage), played, goal, edit budget)
}

test "a route takes cuts and repeats to come closest to the time" {
  expect find(canon(), [], around(25, 5, 5)).order == [0, 3]
  expect find(canon(), [2], around(70, 30, 30)).order == [0, 1, 2, 3]
  expect find(canon(), [2, 0], around(90, 5, 5)).order == [0, 1, 2, 0, 3]
  expect find(canon(), [0, 0, 1], around(50, 5, 5)).order == [0, 0, 1]
}

test "no route fits a time that's too short, too long or between two routes" {
  for seconds in [10, 28, 200] {
    expect find(canon(), [], around(seconds, 3, 3)) == Found { order: none, is_complete: true }
  }
}

// Thirty variations of 16 s, which may each be repeated or skipped, with a da capo from the last.
fn thirty_variations() -> Score {
  Score(List.filled_by(30, i => {
    joins = "V{i} V{(i + 1) % 30} V{(i + 2) % 30}"
    section("V{i}", 4, joins, max_plays: 3, is_ending: i % 10 == 9)
  }))
}

test "a score with far too many routes to list is still searched in full" {
  expect find(thirty_variations(), [], around(808, 5, 5))
    == Found { order: none, is_complete: true }
  expect find(thirty_variations(), [], around(1_500, 5, 5))
    == Found { order: none, is_complete: true }
  for (seconds, sections) in [(805, 50), (1_440, 90), (1, 16)] {
    found = find(thirty_variations(), [28], around(seconds, 9, 300))
    expect found.is_complete and found.order?.size == sections
  }
}

test "a search that runs out of budget says so" {
  var budget = Budget { work: 1 }
  found = closest(samples.piece(canon()), [0], around(120, 0, 0), edit budget)
  expect found == Found { order: none, is_complete: false }
}

test "the search agrees with a list of every route" (seed: u32) {
  var rng = random.new(seed)
  for _ in 0..10 {
    sections = model.random_sections(edit rng)
    music = Score(sections)
    routes = model.all_routes(sections)
    for _ in 0..10 {
      passage = model.random_passage(sections, edit rng)
      (seconds, under, over) = (1 + rng.below(80), rng.below(12), rng.below(12))

      // It begins at the top, or partway through some route.
      var begun: List<Text> = ["A"]
      if rng.below(2) == 0 and rng.choice(routes) is some(route) {
        begun = copy route.letters[..1 + rng.below(route.letters.size)]
      }

      fitting = model.ways_on(routes, begun).filter(route => {
        route.has_passage(passage)
          and F64(seconds - under) - 1e-6 <= route.seconds <= F64(seconds + over) + 1e-6
      })

      played = begun.map(letter => Size(letter[0] - 'A'))
      found = find(music, score.indexes_of(sections, passage), around(seconds, under, over), played)
      expect found.is_complete and (found.order is none) == fitting.is_empty()

      order = found.order else continue
      letters: List<Text> = order.map(index => sections[index].letter)
      chosen = fitting.first_where(route => route.letters == letters) else panic("it doesn't fit")
      miss = (chosen.seconds - F64(seconds)).abs()
      expect fitting.all(route => miss <= (route.seconds - F64(seconds)).abs() + 1e-6)
    }
  }
}
