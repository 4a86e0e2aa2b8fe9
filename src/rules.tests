import ./samples { about, canon }
import ./score { Section }

test "an order is refused for each rule that it breaks" {
  expect is_playable(canon(), [0, 1, 2, 0, 1, 1, 3])
  expect not is_playable(canon(), [])
  expect not is_playable(canon(), [1, 3])        // It doesn't begin at the top.
  expect not is_playable(canon(), [0, 2, 3])     // A to C isn't approved.
  expect not is_playable(canon(), [0, 1, 2])     // C isn't an ending.
  expect not is_playable(canon(), [0, 0, 0, 3])  // A may only be played twice.
  expect not is_playable(canon(), [0, 4])        // There's no such section.
}

test "a passage has to be whole and unbroken" {
  expect has_passage([0, 1, 1, 2, 3], [1, 2]) and has_passage([0, 1], [0, 1])
  expect has_passage([0, 1], [])
  expect not has_passage([0, 1, 1, 2, 3], [0, 1, 2])
  expect not has_passage([0, 1, 2], [2, 1]) and not has_passage([0], [0, 0, 0])
}

test "bars are counted each time that they're played" {
  expect count_bars(canon(), [0, 1, 2, 0, 1, 1, 3]) == 30
}

test "a route fits up to the ends of its margins" {
  order: List<Size> = [0, 1, 3]  // 40 s
  expect fits(canon(), order, [], about(40, margin: 0))
  expect fits(canon(), order, [], TimeAllowed { seconds: 43, seconds_under: 3, seconds_over: 0 })
  expect fits(canon(), order, [], TimeAllowed { seconds: 37, seconds_under: 0, seconds_over: 3 })
  expect not fits(canon(), order, [], TimeAllowed {
    seconds: 44,
    seconds_under: 3,
    seconds_over: 9,
  })

  expect not fits(canon(), order, [], TimeAllowed {
    seconds: 36,
    seconds_under: 9,
    seconds_over: 3,
  })

  expect not fits(canon(), order, [2], about(40, margin: 0))
}

test "three thirds of 20 seconds are exactly 20" {
  third = Section {
    letter: "A",
    bars: 2,
    tempo: 72,
    max_plays: 3,
    followed_by: ["A"],
    is_ending: true,
  }

  expect fits(Score([third]), [0, 0, 0], [], about(20, margin: 0))
}
