// How the searches for one plan share their work. They have two budgets in all:
// - one for the marked tempos
// - half of one for the other paces
// - half of one for the nearest lengths, if no route is found
// Each search also has what those before it left over. Work is held back and handed out in equal
// shares, so that a hard search can't starve those after it.
import ./search { Budget }

pub type Allowance {
  // What the next search may spend.
  pub budget: Budget,
  share: Int,
  whole: Budget,
}

// For a search at each of that many paces, with the marked tempos first.
pub fn Allowance.for_paces(whole: Budget, paces: Int) -> Allowance {
  require paces >= 1

  other_paces = paces - 1
  share = if other_paces == 0 { 0 } else { whole.work / 2 / other_paces }
  Allowance { budget: whole, share, whole }
}

// For that many searches for the nearest lengths, once the paces have been searched.
pub fn Allowance.for_nearest(self, searches: Int) -> Allowance {
  require searches >= 1

  // Half of their work is there from the start, and half comes in shares.
  half = @budget_with(@whole.work / 2).work / 2
  Allowance { budget: Budget { work: half }, share: half / searches, whole: @whole }
}

// Call this before each search. It adds nothing for the marked tempos, whose budget is whole.
pub fn Allowance.top_up(edit self) { @budget = @budget_with(@share) }

// A search's memory grows with its work, so none may be given more than one whole budget.
fn Allowance.budget_with(self, extra: Int) -> Budget {
  Budget { work: min(@budget.work + extra, @whole.work) }
}
