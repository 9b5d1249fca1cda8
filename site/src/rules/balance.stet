// What a plan comes to, and the figures that the page reports.
import ./account { Movement }
import ./amounts { Kg, Weight }
import ./gap
import ./ledger
import ./month { Credit, Month }
import ./plan { Plan, Product }
import ./sales { Sale, in_sales }

part balance_lemmas

pub type Balance { pub readonly months: List<Month>, pub readonly top_ups: List<Weight> }
  claim @months.size >= 1 and @top_ups.size == @months.size

pub spec fn Balance.is_of(self, plan: Plan) -> Bool {
  plan.start() returns _
    and ledger.is_ledger(@months, plan.start(), plan.periods(), plan.terms)
    and @top_ups == gap.top_ups(plan.start(), plan.periods(), plan.terms)
}

pub fn Balance.of(plan: Plan) -> Balance {
  claim result.is_of(plan)

  (start, periods) = (plan.start(), plan.periods())
  Balance {
    months: ledger.keep_books(start, periods, plan.terms),
    top_ups: gap.top_ups(start, periods, plan.terms),
  }
}

// Every sale that the team has entered, once.
pub fn Balance.planned(self) -> Kg {
  claim result == planned_in(@months)
  claim every plan: Plan {
    if @is_of(plan) { result == plan.products.sum(product => product.sales.sum()) }
  } by {
    has_every_sale(@months, plan)
  }

  @months.sum(month => month.planned())
}

// The weight that may carry the claim. It's all that's planned only if no sale is cut short.
pub fn Balance.claimed(self) -> Kg {
  claim result == @months.sum(month => month.sales.sum(sale => sale.claimed))
  claim 0 <= result <= planned_in(@months)
  claim (result == planned_in(@months)) == every month in @months {
    every sale in month.sales { sale.claimed == sale.order.planned }
  }

  proof cuts_add_up(@months)
  @months.sum(month => month.claimed())
}

spec fn planned_in(months: [Month]) -> Kg {
  months.sum(month => month.sales.sum(sale => sale.order.planned))
}

pub fn Balance.pressed(self) -> Kg { @months.sum(month => month.pressed) }

pub fn Balance.bought(self, credit: Credit) -> Kg {
  @months.sum(month => credit.weight_in(month.bought))
}

pub fn Balance.beans_short(self) -> Kg { @top_ups.sum() }

pub fn Balance.first_overdrawn(self) -> Size? {
  claim if result is some(first) { first < @months.size and @months[first].is_overdrawn() }
  claim every m in 0..(result else @months.size) {
    every sale in @months[m].sales { sale.claimed == sale.order.planned }
  }

  @months.find_where(month => month.is_overdrawn())
}

// A credit's movement over the whole plan.
pub fn Balance.total(self, credit: Credit) -> Movement { total_over(@months, credit) }

// What becomes of the credit from one month's purchase, over the rest of the plan.
pub fn Balance.fate_of(self, bought_in: Size, credit: Credit) -> Movement {
  lot = @months[bought_in].beans.lots.size - 1
  var fate = @months[bought_in].account(credit).lots[lot]
  for month in @months[bought_in + 1..] { fate = fate.then(month.account(credit).lots[lot]) }
  fate
}

// The opening, bought or pressed powder that no planned sale uses. It expires, or is left at the
// end.
pub fn Balance.stranded_powder(self) -> Kg {
  spec in_products = @months.sum(month => in_sales(month.sales).powder)
  claim result >= 0
  claim result
    == @months[0].powder.total.opening
      + @months.sum(month => month.powder.total.added)
      - in_products

  powder = @total(:powder)
  powder.expired + powder.closing
}

// A credit's movement over some months that follow one another.
pub fn total_over(months: [Month], credit: Credit) -> Movement {
  require months.size >= 1
  claim result.opening == months[0].account(credit).total.opening
  claim result.added == months.sum(month => month.account(credit).total.added)
  claim result.used == months.sum(month => month.account(credit).total.used)
  claim result.expired == months.sum(month => month.account(credit).total.expired)
  claim result.closing == months[months.size - 1].account(credit).total.closing

  var total = months[0].account(credit).total
  for m in 1..months.size { total = total.then(months[m].account(credit).total) }
  total
}
