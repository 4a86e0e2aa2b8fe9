// The work that each search of a plan is given, in order, if each spends that percentage of it.
fn given(whole: Budget, paces: Int, percent_spent: Int) -> List<Int> {
  var allowance = Allowance.for_paces(whole, paces), all = List<Int>()
  for search in 0..3 * paces {
    if search == paces { allowance = allowance.for_nearest(searches: 2 * paces) }
    allowance.top_up()
    all.push(allowance.budget.work)
    allowance.budget.work -= allowance.budget.work * percent_spent / 100
  }

  all
}

test "searches that spend all they're given each get a share of their own" {
  expect given(Budget { work: 1_200 }, 1, percent_spent: 100) == [1_200, 450, 150]
  expect given(Budget { work: 1_200 }, 3, percent_spent: 100)
    == [1_200, 300, 300, 350, 50, 50, 50, 50, 50]
}

test "what a search leaves is passed on, up to one whole budget" {
  expect given(Budget { work: 1_200 }, 2, percent_spent: 75) == [1_200, 900, 515, 232, 161, 144]
  expect given(Budget { work: 1_200 }, 2, percent_spent: 0)
    == [1_200, 1_200, 750, 900, 1_050, 1_200]
}

test "a plan's searches spend two budgets at most, and none is given more than one" {
  whole = Budget {}
  for paces in 1..=41 {
    for percent_spent in 0..=100 {
      all = given(whole, paces, percent_spent)
      expect all.sum(work => work * percent_spent / 100) <= 2 * whole.work
      expect all[0] == whole.work and all.all(work => 0 < work <= whole.work)
    }
  }
}
