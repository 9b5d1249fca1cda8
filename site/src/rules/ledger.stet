// The books of a whole plan, and the harm that they must never do.
import ./account { Account }
import ./amounts { Kg, Yield, whole }
import ./month { Credit, Month, Period, Terms, follows_one_way }
import ./processing { Yields }
import ./sales { Stock, in_sales }

part ledger_lemmas

// Whether `months` are the books of these periods, which start with nothing.
pub spec fn is_ledger(months: [Month], periods: [Period], terms: Terms) -> Bool {
  months.size == periods.size
    and every m in 0..months.size { months[m].follows(before(months, m), periods[m], terms) }
}

pub spec fn before(months: [Month], m: Int) -> Month {
  if m == 0 { Month.before_plan() } else { months[m - 1] }
}

pub fn keep_books(periods: [Period], terms: Terms) -> List<Month> {
  claim is_ledger(result, periods, terms)

  var months = List<Month>()
  for m, period in periods {
    // The months so far are the books of the periods so far.
    invariant is_ledger(months, periods[..m], terms)

    months.push(
      if m == 0 {
        Month.before_plan().next(period, terms)
      } else {
        months[m - 1].next(period, terms)
      }
    )
  }

  months
}

// A month's books depend on nothing that comes after it.
pub proof fn keeps_the_past(
  months: [Month],
  periods: [Period],
  other_months: [Month],
  other_periods: [Period],
  terms: Terms,
  end: Int,
) {
  require is_ledger(months, periods, terms) and is_ledger(other_months, other_periods, terms)
  require 0 <= end <= periods.size and end <= other_periods.size
  require every m in 0..end { identical(periods[m], other_periods[m]) }
  claim every m in 0..end { identical(months[m], other_months[m]) }

  if end > 0 {
    keeps_the_past(months, periods, other_months, other_periods, terms, end - 1)
    follows_one_way(
      months[end - 1],
      other_months[end - 1],
      before(months, end - 1),
      periods[end - 1],
      terms,
    )
  }
}

// Whatever month `m` spends is from a purchase that was made by then, and less than a life ago.
pub proof fn spends_only_living_credit(
  months: [Month],
  periods: [Period],
  terms: Terms,
  m: Int,
  credit: Credit,
) {
  require is_ledger(months, periods, terms) and 0 <= m < months.size
  claim every bought_in, lot in months[m].account(credit).lots {
    lot.used == 0 or bought_in <= m < bought_in + terms.life
  }

  has_a_lot_for_each_month(months, periods, terms, m)
  if m > 0 {
    uses_no_old_lot(months[m], months[m - 1], periods[m], terms, credit)
  }
}

// Nothing is spent twice: all that was added by the end of month `m` has been used once, has
// expired or is still there.
pub proof fn spends_credit_once(
  months: [Month],
  periods: [Period],
  terms: Terms,
  m: Int,
  credit: Credit,
) {
  require is_ledger(months, periods, terms) and 0 <= m < months.size
  claim months[..m + 1].sum(month => month.account(credit).total.added)
    == months[..m + 1].sum(month => month.account(credit).total.used)
      + months[..m + 1].sum(month => month.account(credit).total.expired)
      + months[m].account(credit).total.closing

  if m > 0 { spends_credit_once(months, periods, terms, m - 1, credit) }
}

spec fn cocoa_in(month: Month) -> Kg {
  in_sales(month.sales).ground + in_sales(month.sales).butter + in_sales(month.sales).powder
}

// The same as a Stock, for sums in claims, which have no upper limit.
spec data Supply { beans: Kg, ground: Kg, butter: Kg, powder: Kg }

spec fn bought_in(periods: [Period]) -> Supply {
  Supply {
    beans: periods.sum(period => period.bought.beans),
    ground: periods.sum(period => period.bought.cocoa.ground),
    butter: periods.sum(period => period.bought.cocoa.butter),
    powder: periods.sum(period => period.bought.cocoa.powder),
  }
}

// Whether the products that carry the claim in these months hold no more ground cocoa than the
// supply would have if all its beans were roasted, no more butter or powder than it would have if
// all that were pressed, and no more of the three together than it has to give.
spec fn could_come_from(months: [Month], supply: Supply, yields: Yields) -> Bool {
  ground = supply.beans.units * yields.ground.units + supply.ground.units * whole
  months.sum(month => in_sales(month.sales).ground).units * whole <= ground
    and months.sum(month => in_sales(month.sales).butter).units * whole * whole
      <= ground * yields.butter.units + supply.butter.units * whole * whole
    and months.sum(month => in_sales(month.sales).powder).units * whole * whole
      <= ground * yields.powder.units + supply.powder.units * whole * whole
    and months.sum(month => cocoa_in(month)).units * whole
      <= ground + (supply.butter + supply.powder).units * whole
}

// By the end of any month, no more has been claimed than all the purchases so far could give.
pub proof fn never_claims_more_than_was_bought(
  months: [Month],
  periods: [Period],
  terms: Terms,
  m: Int,
) {
  require is_ledger(months, periods, terms) and 0 <= m < months.size
  claim could_come_from(months[..m + 1], bought_in(periods[..m + 1]), terms.yields)

  never_claims_on_expired_credit(months, periods, terms, 0, m)
}

// What's claimed in any run of months could come from just the purchases that count during it. This
// names no lot, so it doesn't depend on the dates that the books give them.
pub proof fn never_claims_on_expired_credit(
  months: [Month],
  periods: [Period],
  terms: Terms,
  first: Int,
  last: Int,
) {
  require is_ledger(months, periods, terms) and 0 <= first <= last < months.size

  spec oldest = max(0, first - terms.life + 1)
  claim could_come_from(months[first..last + 1], bought_in(periods[oldest..last + 1]), terms.yields)

  has_a_lot_for_each_month(months, periods, terms, last)
  stays_within_purchases(months, periods, terms, oldest, first, last)
}
