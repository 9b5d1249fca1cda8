// How much more of a product could carry the claim in some month.
import ./amounts { Kg, Weight, step }
import ./balance { Balance }
import ./month { Month, Period }
import ./plan { Plan, max_entry }

// Returns a weight that can be added to a sale and be covered in full, without taking credit from
// any other sale in that month or later. It's the most that the search finds, within a cell's
// limit.
pub fn room_for(plan: Plan, balance: Balance, month: Size, product: Size) -> Weight {
  var periods = plan.periods()
  planned = plan.products[product].sales[month]
  var fitting: Kg = planned, too_much: Kg = max_entry + step
  while too_much - fitting > step {
    middle = (fitting + too_much).div(2, :down)
    periods[month].orders[product].planned = middle
    if harms_nothing(periods, plan, balance, month, product) {
      fitting = middle
    } else {
      too_much = middle
    }
  }

  fitting - planned
}

// The months before the change stay as they were, so only the rest are worked out again.
fn harms_nothing(
  periods: [Period],
  plan: Plan,
  balance: Balance,
  month: Size,
  product: Size,
) -> Bool {
  before = if month == 0 { Month.before_plan() } else { copy balance.months[month - 1] }
  var trial = before.next(periods[month], plan.terms)
  if trial.sales[product].overdrawn() > 0 { return false }

  for m in month..periods.size {
    if m > month { trial = trial.next(periods[m], plan.terms) }
    for p, sale in trial.sales {
      if sale.claimed < balance.months[m].sales[p].claimed { return false }
    }
  }

  true
}
