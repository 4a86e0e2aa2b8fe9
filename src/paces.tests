import ./samples { canon, ranged, section }

expect to_try(canon()) == [100]

test "paces are tried from 100 outward, with the slower of each pair first" {
  wide = Score([ranged(score.Section { ..section("A", 1), tempo: 100 }, 10, 400)])
  expect to_try(wide).first_items(5) == [100, 99, 101, 98, 102]
  expect to_try(wide).last_items(2) == [80, 120] and to_try(wide).size == 41
}

test "of the paces that give the same tempos, only the preferred one is tried" {
  expect to_try(Score([ranged(section("A", 1), 58, 61)])) == [100, 99, 101, 97]
}
