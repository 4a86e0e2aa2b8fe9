import ./samples { canon, section }

test "the quickest ending goes by time, and not by the number of sections" {
  score = Score([
    section("A", 1, "Long B"),
    section("Long", 9, is_ending: true),
    section("B", 2, "C"),
    section("C", 2, is_ending: true),
  ])
  expect quickest(score, [0]) == [2, 3]
}

test "at a marked ending, the quickest thing is to stop" {
  expect quickest(canon(), [0, 1]) == []
  expect quickest(canon(), [0, 1, 2]) == [3]
}

test "an early ending doesn't use a section that has reached its limit" {
  score = Score([
    section("A", 1, "B", max_plays: 2, is_ending: true),
    section("B", 1, "A Coda", max_plays: 2),
    section("Coda", 8, is_ending: true),
  ])
  expect quickest(score, [0, 1]) == [0]
  expect quickest(score, [0, 1, 0, 1]) == [2]
}

expect quickest(Score([section("A", 1, "A", max_plays: 2)]), [0]) is none
