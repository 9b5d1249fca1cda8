// Moving the start of a plan, which leaves the books of its other months as they were.
import time { YearMonth }
import ./account { Account, Totals }
import ./amounts { Weight }
import ./balance { Balance }
import ./ledger { before, is_ledger }
import ./month { Credit, Month, Period, Terms, does_enough_work }
import ./plan { Plan, Purchase, max_entry, opening_months }
import ./processing { Cocoa, Work, is_enough }
import ./sales { in_sales, serves_one_way }

part shift_lemmas, years_lemmas

// Credit from one month that's more than an opening entry can hold.
pub data Excess { credit: Credit, date: YearMonth, weight: Weight }

// Whether two months have the same sales, and the same figures in each line of the ledger.
spec fn has_same_figures(a: Month, b: Month) -> Bool {
  identical(a.sales, b.sales)
    and a.bought == b.bought
    and a.pressed == b.pressed
    and every credit: Credit { a.account(credit).total == b.account(credit).total }
}

// Whether `whole`, after its first year, has the ledger figures and covered sales of `rest`.
spec fn ends_with(whole: Balance, rest: Balance) -> Bool {
  whole.months.size == rest.months.size + 12
    and every m, month in rest.months { has_same_figures(whole.months[m + 12], month) }
}

// The plan that buys, in the year before, what it opened with from then. `Plan.add_year_before`
// makes the change. What that does to the books is claimed here, since a plan knows nothing of its
// balance.
pub fn with_year_before(plan: Plan) -> Plan {
  require plan.can_add_year_before()
  claim result.first_year == plan.first_year - 1 and result.keeps_figures_of(plan)
  claim every earlier: Balance, after: Balance {
    if earlier.is_of(plan) and after.is_of(result) { ends_with(after, earlier) }
  } by {
    prove every credit: Credit {
      every age: Size {
        after.months[11].account(credit).left_of(age) == unspent(plan, -1, age, credit)
      }
    } by {
      stays_unspent(result, after, 12, credit, age)
    }

    keeps_the_later_books(result, after, plan, earlier)
  }

  var longer = copy plan
  longer.add_year_before()
  longer
}

// The plan that opens with what its first year closed with.
pub fn without_first_year(plan: Plan) -> Plan {
  require plan.purchases.size > 12
  claim if succeeds {
    result.first_year == plan.first_year + 1 and result.keeps_figures_of(plan)
  }

  // It fails just if some of that credit wouldn't fit in a cell.
  spec closed = Balance.of(plan).months[11]
  claim fails == any credit: Credit {
    any age in 0..opening_months { closed.account(credit).left_of(age) > max_entry }
  }

  claim if succeeds {
    every credit: Credit {
      every age in 0..opening_months {
        result.dated(-1 - age).weight_of(credit) == closed.account(credit).left_of(age)
      }
    }
  }

  claim if succeeds {
    every after: Balance {
      if after.is_of(result) { ends_with(Balance.of(plan), after) }
    }
  }

  balance = Balance.of(plan)
  december = balance.months[11]
  for age in 0..opening_months {
    if Credit.all.first_where(credit => december.account(credit).left_of(age) > max_entry)
        is some(credit) {
      weight = december.account(credit).left_of(age)
      fail Excess { credit, date: plan.date_of(11 - age), weight }
    }
  }

  var shorter = copy plan
  shorter.remove_first_year(
    List.filled_by(opening_months, i => left_of(december, opening_months - 1 - i))
  )

  prove every credit: Credit {
    every age: Size {
      december.account(credit).left_of(age) == unspent(shorter, -1, age, credit)
    }
  } by {
    if age + 1 >= plan.terms.life { leaves_nothing_expired(plan, balance, credit, age) }
  }

  prove every after: Balance {
    if after.is_of(shorter) { ends_with(balance, after) }
  } by {
    keeps_the_later_books(plan, balance, shorter, after)
  }

  shorter
}

fn left_of(month: Month, age: Size) -> Purchase {
  Purchase {
    beans: month.beans.left_of(age),
    ground: month.ground.left_of(age),
    butter: month.butter.left_of(age),
    powder: month.powder.left_of(age),
  }
}
