// The steps of the proofs in years.stet.
part of years

// What a plan has of a credit from `age` months before the end of month `m`, if it's still alive.
spec fn unspent(plan: Plan, m: Int, age: Int, credit: Credit) -> Weight {
  if age + 1 < plan.terms.life { plan.dated(m - age).weight_of(credit) } else { 0 }
}

// A plan has the same books as a longer one, if it opens with what that one's first year leaves.
proof fn keeps_the_later_books(longer: Plan, whole: Balance, shorter: Plan, rest: Balance) {
  require longer.goes_on_as(shorter) and whole.is_of(longer) and rest.is_of(shorter)
  require every credit: Credit {
    every age: Size {
      whole.months[11].account(credit).left_of(age) == unspent(shorter, -1, age, credit)
    }
  }

  claim ends_with(whole, rest)

  closes_alike_by_age(whole.months[11], shorter.start())

  goes_on_alike(
    whole.months,
    longer.start(),
    longer.periods(),
    rest.months,
    shorter.start(),
    shorter.periods(),
    longer.terms,
    rest.months.size,
  )
}

proof fn leaves_nothing_expired(plan: Plan, balance: Balance, credit: Credit, age: Size) {
  require balance.is_of(plan) and age + 1 >= plan.terms.life
  claim balance.months[11].account(credit).left_of(age) == 0

  prove balance.months[11].follows(
    before(balance.months, plan.start(), 11),
    plan.periods()[11],
    plan.terms,
  )
}

// A month with no sales uses nothing and processes nothing, so each account gets just its purchase.
proof fn only_buys(month: Month, previous: Month, period: Period, terms: Terms, credit: Credit) {
  require month.follows(previous, period, terms)
    and every order in period.orders { order.planned == 0 }
  claim every i, lot in month.account(credit).lots {
    lot.used == 0
      and lot.added
        == if i == month.beans.lots.size - 1 { credit.weight_in(period.bought) } else { 0 }
  }

  prove every sale in month.sales { sale.content == Cocoa {} }
  prove in_sales(month.sales) == Cocoa {}.as_need()
  prove is_enough(
    Work { to_roast: 0, to_press: 0 },
    in_sales(month.sales),
    previous.stock_with(period.bought).cocoa,
    terms.yields,
  )
  prove month.beans.total.used == 0 and month.pressed == 0
  prove every lot in month.beans.lots { lot.used == 0 }
  prove every lot in month.ground.lots { lot.used == 0 }
  prove every lot in month.butter.lots { lot.used == 0 }
  prove every lot in month.powder.lots { lot.used == 0 }

  spec last = month.account(:beans).lots.size - 1
  prove month.keeps_ages(last, terms.yields)
  prove month.ground.lots[last].added == period.bought.cocoa.ground
  prove month.butter.lots[last].added == period.bought.cocoa.butter
  prove month.powder.lots[last].added == period.bought.cocoa.powder
}

// Until a plan sells something, it holds all the credit that's still alive.
proof fn stays_unspent(plan: Plan, balance: Balance, end: Int, credit: Credit, age: Size) {
  require balance.is_of(plan) and 0 <= end <= 12
  require every product in plan.products {
    every m in 0..12 { product.sales[m] == 0 }
  }

  claim before(balance.months, plan.start(), end).account(credit).left_of(age)
    == unspent(plan, end - 1, age, credit)

  if end > 0 {
    spec m = end - 1
    spec previous = before(balance.months, plan.start(), m)
    only_buys(balance.months[m], previous, plan.periods()[m], plan.terms, credit)
    if age > 0 { stays_unspent(plan, balance, m, credit, age - 1) }
  }
}
