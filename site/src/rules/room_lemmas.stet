// The steps of the proofs in room.stet.
part of room

// Whether these are the plan's periods, apart from the weight of the sale that's being tried.
spec fn differs_in_one_sale(periods: [Period], plan: Plan, month: Size, product: Size) -> Bool {
  periods.size == plan.purchases.size and every m, period in periods {
    period.bought == plan.purchases[m].as_stock()
      and period.orders.size == plan.products.size
      and every p, order in period.orders {
        order.recipe == plan.products[p].recipe
          and ((m == month and p == product) or order.planned == plan.products[p].sales[m])
      }
  }
}

// The months before that sale are those of the plan's own balance.
proof fn starts_the_same(
  months: [Month],
  periods: [Period],
  plan: Plan,
  balance: Balance,
  month: Size,
  product: Size,
) {
  require differs_in_one_sale(periods, plan, month, product) and month < periods.size
  require balance.is_of(plan) and is_ledger(months, plan.start(), periods, plan.terms)
  claim every m in 0..month { identical(months[m], balance.months[m]) }

  keeps_the_past(months, plan.start(), periods, balance.months, plan.periods(), plan.terms, month)
}

// What holds for the books of these periods holds for the balance of a plan that has that sale.
proof fn judges_the_plan(
  verdict: Bool,
  periods: [Period],
  plan: Plan,
  balance: Balance,
  month: Size,
  product: Size,
) {
  require product < plan.products.size and month < periods.size
  require differs_in_one_sale(periods, plan, month, product)
  require every months: List<Month> {
    if balance.is_of(plan) and is_ledger(months, plan.start(), periods, plan.terms) {
      is_harmless(months, balance.months, month, product) == verdict
    }
  }

  spec planned = periods[month].orders[product].planned
  claim if verdict {
    can_sell(plan, balance, month, product, planned)
  } else {
    cannot_sell(plan, balance, month, product, planned)
  }

  prove every changed: Plan, after: Balance {
    if balance.is_of(plan)
        and changed.only_sets_sale(product, month, planned, plan)
        and after.is_of(changed) {
      is_ledger(after.months, plan.start(), periods, plan.terms)
    }
  } by {
    prove identical(changed.start(), plan.start())
    prove every m in 0..periods.size { identical(periods[m], changed.periods()[m]) }
  }
}
