// More steps of the proofs in years.stet. Books that start in different months have different
// numbers of lots, so these count the lots from the newest, and show that such books go on alike
// once they hold the same credit.
part of years

// What happened to the credit from the last `count` months' purchases.
spec fn newest(account: Account, count: Int) -> Totals {
  account.since(max(0, account.lots.size - max(0, count)))
}

spec fn hold_alike(a: Account, b: Account) -> Bool {
  every count in 0..=a.lots.size + b.lots.size {
    newest(a, count).closing == newest(b, count).closing
  }
}

// Whether two months close with the same credit, of the same ages.
spec fn close_alike(a: Month, b: Month) -> Bool {
  every credit: Credit { hold_alike(a.account(credit), b.account(credit)) }
}

proof fn closes_alike_by_age(a: Month, b: Month) {
  require every credit: Credit {
    every age: Size {
      a.account(credit).left_of(age) == b.account(credit).left_of(age)
    }
  }

  claim close_alike(a, b)

  prove every credit: Credit {
    every count in 0..=a.beans.lots.size + b.beans.lots.size {
      newest(a.account(credit), count).closing == newest(b.account(credit), count).closing
    }
  } by {
    adds_up_by_age(a.account(credit), b.account(credit), count)
  }
}

proof fn adds_up_by_age(a: Account, b: Account, count: Int) {
  require count >= 0 and every age: Size { a.left_of(age) == b.left_of(age) }
  claim newest(a, count).closing == newest(b, count).closing

  if count > 0 {
    adds_up_by_age(a, b, count - 1)
    if count <= max(a.lots.size, b.lots.size) {
      prove newest(a, count).closing == newest(a, count - 1).closing + a.left_of(count - 1)
      prove newest(b, count).closing == newest(b, count - 1).closing + b.left_of(count - 1)
    }
  }
}

proof fn holds_alike_at(a: Account, b: Account, count: Int) {
  require hold_alike(a, b)
  claim newest(a, count).closing == newest(b, count).closing
  claim a.total.closing == b.total.closing

  prove newest(a, a.lots.size + b.lots.size).closing == newest(b, a.lots.size + b.lots.size).closing
}

proof fn opens_as_it_closed(account: Account, previous: Account, life: Int, count: Int) {
  require account.follows(previous, life)
  claim newest(account, count).opening == newest(previous, count - 1).closing
}

// Since the oldest goes first, the newer lots give only what the older ones can't.
proof fn uses_the_rest(account: Account, first: Int) {
  require 0 <= first <= account.lots.size

  spec (total, newer) = (account.total, account.since(first))
  claim newer.used
    == max(0, total.used - (total.opening + total.added - newer.opening - newer.added))
}

proof fn keeps_the_living(account: Account, previous: Account, life: Int, count: Int) {
  require account.follows(previous, life) and life >= 1

  spec living = newest(account, min(count, life - 1))
  claim newest(account, count).closing == living.opening + living.added - living.used

  spec first = max(0, account.lots.size - max(0, count))
  spec alive = max(0, account.lots.size - max(0, min(count, life - 1)))
  prove account.lots[first..] == account.lots[first..alive] + account.lots[alive..]
  prove account.lots[first..alive].sum(lot => lot.closing) == 0
}

// What's added at each age and how much is used fix all the rest of an account.
proof fn settles_alike(a: Account, before_a: Account, b: Account, before_b: Account, life: Int) {
  require a.follows(before_a, life) and b.follows(before_b, life) and life >= 1
  require hold_alike(before_a, before_b) and a.total.used == b.total.used

  spec all = a.lots.size + b.lots.size

  require every count in 0..=all { newest(a, count).added == newest(b, count).added }

  claim every count in 0..=all { newest(a, count).used == newest(b, count).used }
  claim hold_alike(a, b) and a.total == b.total

  // Each lemma is cited for both accounts, to show that neither is special.
  prove every count in 0..=all { newest(a, count).opening == newest(b, count).opening } by {
    opens_as_it_closed(a, before_a, life, count)
    opens_as_it_closed(b, before_b, life, count)
    holds_alike_at(before_a, before_b, count - 1)
  }

  prove newest(a, all).opening == a.total.opening and newest(b, all).opening == b.total.opening
  prove every count in 0..=all { newest(a, count).used == newest(b, count).used } by {
    uses_the_rest(a, max(0, a.lots.size - count))
    uses_the_rest(b, max(0, b.lots.size - count))
  }

  prove every count in 0..=all { newest(a, count).closing == newest(b, count).closing } by {
    keeps_the_living(a, before_a, life, count)
    keeps_the_living(b, before_b, life, count)
  }
}

proof fn earns_in_newest(month: Month, previous: Month, period: Period, terms: Terms, count: Int) {
  require month.follows(previous, period, terms)

  spec first = max(0, month.beans.lots.size - count)
  claim newest(month.beans, count).added == if count > 0 { period.bought.beans } else { 0 }
  claim if count > 0 { month.keeps_ages(first, terms.yields) }

  prove month.account(:beans).lots.size > 0
  if count > 0 {
    prove month.beans.lots == month.beans.lots[..first] + month.beans.lots[first..]
    prove month.beans.lots[..first].sum(lot => lot.added) == 0
  }
}

proof fn presses_alike(a: Month, b: Month, terms: Terms, count: Int) {
  spec (in_a, in_b) = (max(0, a.beans.lots.size - count), max(0, b.beans.lots.size - count))

  require count >= 0 and a.bought == b.bought and a.pressed == b.pressed
  require count == 0 or (a.keeps_ages(in_a, terms.yields) and b.keeps_ages(in_b, terms.yields))
  require newest(a.ground, count).used == newest(b.ground, count).used

  claim newest(a.butter, count).added == newest(b.butter, count).added
  claim newest(a.powder, count).added == newest(b.powder, count).added

  prove a.pressed_since(in_a) == b.pressed_since(in_b)
}

// The stock fixes the sales and the work, and each account then fixes the next.
proof fn follows_alike(
  a: Month,
  before_a: Month,
  b: Month,
  before_b: Month,
  period: Period,
  terms: Terms,
) {
  require a.follows(before_a, period, terms) and b.follows(before_b, period, terms)
  require close_alike(before_a, before_b)
  claim has_same_figures(a, b) and close_alike(a, b)

  holds_alike_at(before_a.account(:beans), before_b.account(:beans), 0)
  holds_alike_at(before_a.account(:ground), before_b.account(:ground), 0)
  holds_alike_at(before_a.account(:butter), before_b.account(:butter), 0)
  holds_alike_at(before_a.account(:powder), before_b.account(:powder), 0)
  prove before_a.stock_with(period.bought) == before_b.stock_with(period.bought)
  does_enough_work(a, before_a, period, terms)
  does_enough_work(b, before_b, period, terms)
  serves_one_way(a.sales, b.sales, before_a.stock_with(period.bought), terms.yields)
  prove a.pressed == b.pressed and a.beans.total.used == b.beans.total.used

  spec all = a.beans.lots.size + b.beans.lots.size
  prove every count in 0..=all { newest(a.beans, count).added == newest(b.beans, count).added } by {
    earns_in_newest(a, before_a, period, terms, count)
    earns_in_newest(b, before_b, period, terms, count)
  }

  settles_alike(
    a.account(:beans),
    before_a.account(:beans),
    b.account(:beans),
    before_b.account(:beans),
    terms.life,
  )
  prove every count in 0..=all {
    newest(a.ground, count).added == newest(b.ground, count).added
  } by {
    earns_in_newest(a, before_a, period, terms, count)
    earns_in_newest(b, before_b, period, terms, count)
  }

  settles_alike(
    a.account(:ground),
    before_a.account(:ground),
    b.account(:ground),
    before_b.account(:ground),
    terms.life,
  )
  prove every count in 0..=all {
    newest(a.butter, count).added == newest(b.butter, count).added
      and newest(a.powder, count).added == newest(b.powder, count).added
  } by {
    presses_alike(a, b, terms, count)
  }

  settles_alike(
    a.account(:butter),
    before_a.account(:butter),
    b.account(:butter),
    before_b.account(:butter),
    terms.life,
  )
  settles_alike(
    a.account(:powder),
    before_a.account(:powder),
    b.account(:powder),
    before_b.account(:powder),
    terms.life,
  )
}

// Books that start a year later, with what that year closed with, have the same figures from there.
proof fn goes_on_alike(
  months: [Month],
  start: Month,
  periods: [Period],
  later_months: [Month],
  later_start: Month,
  later_periods: [Period],
  terms: Terms,
  end: Int,
) {
  require is_ledger(months, start, periods, terms)
  require is_ledger(later_months, later_start, later_periods, terms)
  require periods.size == later_periods.size + 12 and 0 <= end <= later_periods.size
  require every m, period in later_periods { identical(period, periods[m + 12]) }
  require close_alike(months[11], later_start)
  claim every m in 0..end { has_same_figures(months[m + 12], later_months[m]) }
  claim close_alike(months[end + 11], before(later_months, later_start, end))

  if end > 0 {
    spec m = end - 1
    goes_on_alike(months, start, periods, later_months, later_start, later_periods, terms, m)
    follows_alike(
      months[m + 12],
      months[m + 11],
      later_months[m],
      before(later_months, later_start, m),
      later_periods[m],
      terms,
    )
  }
}
