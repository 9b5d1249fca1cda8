// The books of a whole plan, and the harm that they must never do.
import ./amounts { Kg, whole }
import ./month { Credit, Month, Period, Terms }
import ./processing { Yields }
import ./sales { in_sales }

part ledger_lemmas

// Whether `months` are the books of these periods, which start with nothing.
pub spec fn is_ledger(months: [Month], periods: [Period], terms: Terms) -> Bool {
  months.size == periods.size
    and every m in 0..months.size { months[m].follows(before(months, m), periods[m], terms) }
}

pub spec fn before(months: [Month], m: Int) -> Month {
  if m == 0 { Month.before_plan() } else { months[m - 1] }
}

// Whether each month is just what `Month.next` makes of the one before it.
pub spec fn is_replay(months: [Month], periods: [Period], terms: Terms) -> Bool {
  months.size == periods.size and every m in 0..months.size {
    identical(months[m], before(months, m).next(periods[m], terms))
  }
}

pub fn keep_books(periods: [Period], terms: Terms) -> List<Month> {
  claim is_ledger(result, periods, terms) and is_replay(result, periods, terms)

  var months = List<Month>()
  for m, period in periods {
    invariant is_ledger(months, periods[..m], terms) and is_replay(months, periods[..m], terms)

    months.push(
      if m == 0 {
        Month.before_plan().next(period, terms)
      } else {
        months[m - 1].next(period, terms)
      }
    )
  }

  months
}

// Whatever month `m` spends is from beans that were bought by then, and less than a life ago.
pub proof fn spends_only_living_credit(
  months: [Month],
  periods: [Period],
  terms: Terms,
  m: Int,
  credit: Credit,
) {
  require is_ledger(months, periods, terms) and 0 <= m < months.size
  claim every bought_in, lot in months[m].account(credit).lots {
    lot.used == 0 or bought_in <= m < bought_in + terms.life
  }

  has_a_lot_for_each_month(months, periods, terms, m)
  if m > 0 {
    uses_no_old_lot(months[m], months[m - 1], periods[m], terms, credit)
  }
}

// Nothing is spent twice: all that was added by the end of month `m` has been used once, has
// expired or is still there.
pub proof fn spends_credit_once(
  months: [Month],
  periods: [Period],
  terms: Terms,
  m: Int,
  credit: Credit,
) {
  require is_ledger(months, periods, terms) and 0 <= m < months.size
  claim months[..m + 1].sum(month => month.account(credit).total.added)
    == months[..m + 1].sum(month => month.account(credit).total.used)
      + months[..m + 1].sum(month => month.account(credit).total.expired)
      + months[m].account(credit).total.closing

  if m > 0 { spends_credit_once(months, periods, terms, m - 1, credit) }
}

spec fn cocoa_in(month: Month) -> Kg {
  in_sales(month.sales).ground + in_sales(month.sales).butter + in_sales(month.sales).powder
}

// By the end of any month, the products that carry the claim hold no more cocoa than roasting all
// the beans bought so far would give, and no more butter than pressing all of that would.
pub proof fn never_claims_more_than_was_bought(
  months: [Month],
  periods: [Period],
  terms: Terms,
  m: Int,
) {
  require is_ledger(months, periods, terms) and 0 <= m < months.size

  spec roasted = periods[..m + 1].sum(period => period.bought).units * terms.yields.ground.units
  claim months[..m + 1].sum(month => cocoa_in(month)).units * whole <= roasted
  claim months[..m + 1].sum(month => in_sales(month.sales).butter).units * whole * whole
    <= roasted * terms.yields.butter.units

  stays_within_purchases(months, periods, terms, m)
}
