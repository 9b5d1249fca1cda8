// The books of a whole plan, and the harm that they must never do.
import ./account { Account }
import ./amounts { Kg, Yield, whole }
import ./month { Credit, Month, Period, Terms, follows_one_way }
import ./processing { Yields }
import ./sales { Stock, in_sales }

part ledger_lemmas

// Whether `months` are the books of these periods, which go on from the month `start`.
pub spec fn is_ledger(months: [Month], start: Month, periods: [Period], terms: Terms) -> Bool {
  months.size == periods.size and every m in 0..months.size {
    months[m].follows(before(months, start, m), periods[m], terms)
  }
}

pub spec fn before(months: [Month], start: Month, m: Int) -> Month {
  if m == 0 { start } else { months[m - 1] }
}

pub fn keep_books(start: Month, periods: [Period], terms: Terms) -> List<Month> {
  claim is_ledger(result, start, periods, terms)

  var months = List<Month>()
  for m, period in periods {
    // The months so far are the books of the periods so far.
    invariant is_ledger(months, start, periods[..m], terms)

    months.push(if m == 0 { start.next(period, terms) } else { months[m - 1].next(period, terms) })
  }

  months
}

// A month's books depend on nothing that comes after it.
pub proof fn keeps_the_past(
  months: [Month],
  start: Month,
  periods: [Period],
  other_months: [Month],
  other_periods: [Period],
  terms: Terms,
  end: Int,
) {
  require is_ledger(months, start, periods, terms)
    and is_ledger(other_months, start, other_periods, terms)
  require 0 <= end <= periods.size and end <= other_periods.size
  require every m in 0..end { identical(periods[m], other_periods[m]) }
  claim every m in 0..end { identical(months[m], other_months[m]) }

  if end > 0 {
    keeps_the_past(months, start, periods, other_months, other_periods, terms, end - 1)
    follows_one_way(
      months[end - 1],
      other_months[end - 1],
      before(months, start, end - 1),
      periods[end - 1],
      terms,
    )
  }
}

// Whatever month `m` spends is from a purchase that was made by then, and less than a life ago.
pub proof fn spends_only_living_credit(
  months: [Month],
  start: Month,
  opening: [Stock],
  periods: [Period],
  terms: Terms,
  m: Int,
  credit: Credit,
) {
  require is_ledger(months, start, periods, terms) and start.opens_with(opening, terms.life)
  require 0 <= m < months.size
  claim every i, lot in months[m].account(credit).lots {
    lot.used == 0 or i - opening.size <= m < i - opening.size + terms.life
  }

  has_a_lot_for_each_month(months, start, periods, terms, m)
  uses_no_old_lot(months[m], before(months, start, m), periods[m], terms, credit)
}

// Nothing is spent twice: all that the plan opened with, or added by the end of month `m`, has been
// used once, has expired or is still there.
pub proof fn spends_credit_once(
  months: [Month],
  start: Month,
  periods: [Period],
  terms: Terms,
  m: Int,
  credit: Credit,
) {
  require is_ledger(months, start, periods, terms) and 0 <= m < months.size
  claim start.account(credit).total.closing
      + months[..m + 1].sum(month => month.account(credit).total.added)
    == months[..m + 1].sum(month => month.account(credit).total.used)
      + months[..m + 1].sum(month => month.account(credit).total.expired)
      + months[m].account(credit).total.closing

  if m > 0 {
    spends_credit_once(months, start, periods, terms, m - 1, credit)
  }
}

spec fn cocoa_in(month: Month) -> Kg {
  in_sales(month.sales).ground + in_sales(month.sales).butter + in_sales(month.sales).powder
}

// The same as a Stock, for sums in claims, which have no upper limit.
spec data Supply { beans: Kg, ground: Kg, butter: Kg, powder: Kg }

spec fn supply_of(lots: [Stock]) -> Supply {
  Supply {
    beans: lots.sum(lot => lot.beans),
    ground: lots.sum(lot => lot.cocoa.ground),
    butter: lots.sum(lot => lot.cocoa.butter),
    powder: lots.sum(lot => lot.cocoa.powder),
  }
}

// The credit that dates from each month, from the opening balance's first to the plan's last.
spec fn by_month(opening: [Stock], periods: [Period]) -> [Stock] {
  opening + periods.map(period => period.bought)
}

// Whether the products that carry the claim in these months hold no more ground cocoa than the
// supply would have if all its beans were roasted, no more butter or powder than it would have if
// all that were pressed, and no more of the three together than it has to give.
spec fn could_come_from(months: [Month], supply: Supply, yields: Yields) -> Bool {
  ground = supply.beans.units * yields.ground.units + supply.ground.units * whole
  months.sum(month => in_sales(month.sales).ground).units * whole <= ground
    and months.sum(month => in_sales(month.sales).butter).units * whole * whole
      <= ground * yields.butter.units + supply.butter.units * whole * whole
    and months.sum(month => in_sales(month.sales).powder).units * whole * whole
      <= ground * yields.powder.units + supply.powder.units * whole * whole
    and months.sum(month => cocoa_in(month)).units * whole
      <= ground + (supply.butter + supply.powder).units * whole
}

// What's claimed in any run of months could come from just the purchases and opening credit that
// count during it. From the first month, that's all that was bought so far. This doesn't depend on
// the dates that the books give to their lots.
pub proof fn never_claims_on_expired_credit(
  months: [Month],
  start: Month,
  opening: [Stock],
  periods: [Period],
  terms: Terms,
  first: Int,
  last: Int,
) {
  require is_ledger(months, start, periods, terms) and start.opens_with(opening, terms.life)
  require 0 <= first <= last < months.size

  spec oldest = max(0, opening.size + first - terms.life + 1)
  spec counting = by_month(opening, periods)[oldest..opening.size + last + 1]
  claim could_come_from(months[first..last + 1], supply_of(counting), terms.yields)

  has_a_lot_for_each_month(months, start, periods, terms, last)
  stays_within_purchases(months, start, opening, periods, terms, oldest, first, last + 1)
  prove is_never_negative(held(months[last], oldest, terms.yields))
}
