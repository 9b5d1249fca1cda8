// How much more of a product could carry the claim in some month.
import ./amounts { Kg, Weight, step }
import ./balance { Balance }
import ./ledger { before, is_ledger, keeps_the_past }
import ./month { Month, Period }
import ./plan { Plan, max_entry }

part room_lemmas

// Returns a weight that can be added to a sale and be covered in full, without taking credit from
// any other sale. 100 g more couldn't be, or wouldn't fit in a cell.
// - That's about these two weights alone. Rounding can cut another sale a little at a smaller
//   weight, and not at all at a larger one, as room.tests shows.
pub fn room_for(plan: Plan, balance: Balance, month: Size, product: Size) -> Weight {
  require product < plan.products.size and month < plan.purchases.size

  spec raised = plan.products[product].sales[month] + result
  claim raised <= max_entry
  claim result == 0 or can_sell(plan, balance, month, product, raised)
  claim raised == max_entry or cannot_sell(plan, balance, month, product, raised + step)

  var periods = plan.periods()
  planned = plan.products[product].sales[month]
  var fitting: Kg = planned, too_much: Kg = max_entry + step
  while too_much - fitting > step {
    invariant planned <= fitting < too_much <= max_entry + step

    // Each end has been tried, unless it's where it started.
    invariant fitting == planned or can_sell(plan, balance, month, product, fitting)
    invariant too_much > max_entry or cannot_sell(plan, balance, month, product, too_much)

    middle = (fitting + too_much).div(2, :down)
    periods[month].orders[product].planned = middle
    if harms_nothing(periods, plan, balance, month, product) {
      fitting = middle
    } else {
      too_much = middle
    }
  }

  fitting - planned
}

// Whether the balance would be unharmed if the team typed `planned` in the sale's cell.
spec fn can_sell(plan: Plan, balance: Balance, month: Size, product: Size, planned: Kg) -> Bool {
  every changed: Plan, after: Balance {
    if balance.is_of(plan)
        and changed.only_sets_sale(product, month, planned, plan)
        and after.is_of(changed) {
      is_harmless(after.months, balance.months, month, product)
    }
  }
}

spec fn cannot_sell(plan: Plan, balance: Balance, month: Size, product: Size, planned: Kg) -> Bool {
  every changed: Plan, after: Balance {
    if balance.is_of(plan)
        and changed.only_sets_sale(product, month, planned, plan)
        and after.is_of(changed) {
      not is_harmless(after.months, balance.months, month, product)
    }
  }
}

// Whether the sale is covered in full, and no sale in any month claims less than it did.
spec fn is_harmless(after: [Month], earlier: [Month], month: Size, product: Size) -> Bool {
  after.size == earlier.size
    and month < after.size
    and product < after[month].sales.size
    and after[month].sales[product].claimed == after[month].sales[product].order.planned
    and every m, books in after { cuts_nothing(books, earlier[m]) }
}

spec fn cuts_nothing(after: Month, earlier: Month) -> Bool {
  after.sales.size == earlier.sales.size
    and every p, sale in after.sales { sale.claimed >= earlier.sales[p].claimed }
}

// The months before the change stay as they were, so only the rest are worked out again.
fn harms_nothing(
  periods: [Period],
  plan: Plan,
  balance: Balance,
  month: Size,
  product: Size,
) -> Bool {
  proved require product < plan.products.size and month < periods.size
  proved require differs_in_one_sale(periods, plan, month, product)
  spec planned = periods[month].orders[product].planned
  claim if result {
    can_sell(plan, balance, month, product, planned)
  } else {
    cannot_sell(plan, balance, month, product, planned)
  } by {
    judges_the_plan(result, periods, plan, balance, month, product)
  }

  previous = if month == 0 { plan.start() } else { copy balance.months[month - 1] }
  var trial = previous.next(periods[month], plan.terms)
  prove every months: List<Month> {
    if balance.is_of(plan) and is_ledger(months, plan.start(), periods, plan.terms) {
      identical(trial, months[month])
        and every m in 0..month { cuts_nothing(months[m], balance.months[m]) }
    }
  } by {
    starts_the_same(months, periods, plan, balance, month, product)
  }

  if trial.sales[product].overdrawn() > 0 { return false }

  for m in month..periods.size {
    invariant every months: List<Month> {
      if balance.is_of(plan) and is_ledger(months, plan.start(), periods, plan.terms) {
        identical(trial, months[max(month, m - 1)])
          and every i in 0..m { cuts_nothing(months[i], balance.months[i]) }
      }
    }

    if m > month { trial = trial.next(periods[m], plan.terms) }
    for p, sale in trial.sales {
      if sale.claimed < balance.months[m].sales[p].claimed { return false }
    }
  }

  true
}
