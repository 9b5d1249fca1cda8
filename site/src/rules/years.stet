// Moving the start of a plan, which leaves the books of its other months as they were.
import time { YearMonth }
import ./amounts { Weight }
import ./balance { Balance }
import ./month { Credit, Month }
import ./plan { Plan, Purchase, max_entry, opening_months }

// Credit from one month that's more than an opening entry can hold.
pub data Excess { credit: Credit, date: YearMonth, weight: Weight }

// The plan that opens with what its first year closed with.
pub fn without_first_year(plan: Plan) -> Plan {
  require plan.purchases.size > 12

  balance = Balance.of(plan)
  december = balance.months[11]
  for age in 0..opening_months {
    for credit in Credit.all {
      weight = december.account(credit).left_of(age)
      if weight > max_entry { fail Excess { credit, date: plan.date_of(11 - age), weight } }
    }
  }

  var shorter = copy plan
  shorter.remove_first_year(
    List.filled_by(opening_months, i => left_of(december, opening_months - 1 - i))
  )
  shorter
}

fn left_of(month: Month, age: Size) -> Purchase {
  Purchase {
    beans: month.beans.left_of(age),
    ground: month.ground.left_of(age),
    butter: month.butter.left_of(age),
    powder: month.powder.left_of(age),
  }
}
