// The beans that it takes to close the gap, so that every planned sale may carry the claim.
import ./amounts { Weight, shortfall }
import ./ledger { before, is_replay }
import ./month { Month, Period, Terms }
import ./processing { work_for }
import ./sales { Stock, can_supply, content_of, cuts_nothing_needlessly, in_orders }

// Returns the beans to add to each month's purchase. They're bought as late as they can be, so that
// none expires, and each month counts on the powder and butter that earlier ones will leave.
pub fn top_ups(periods: [Period], terms: Terms) -> List<Weight> {
  claim result.size == periods.size

  // With these added, `keep_books` finds no overdrawn month.
  claim every topped_up: List<Period>, months: List<Month> {
    if is_topped_up(topped_up, periods, result) and is_replay(months, topped_up, terms) {
      every month in months { not month.is_overdrawn() }
    }
  }

  var extras = List<Weight>(), previous = Month.before_plan()
  for m, period in periods {
    invariant every topped_up: List<Period>, months: List<Month> {
      if topped_up.size == periods.size
          and is_topped_up(topped_up[..m], periods[..m], extras)
          and is_replay(months, topped_up, terms) {
        identical(previous, before(months, m)) and every i in 0..m { not months[i].is_overdrawn() }
      }
    }

    extra = beans_short(previous, period, terms)
    covered = Period { bought: period.bought + extra, orders: copy period.orders }
    previous = close_in_full(previous, covered, terms)
    extras.push(extra)
  }

  extras
}

spec fn is_topped_up(topped_up: [Period], periods: [Period], extras: [Weight]) -> Bool {
  topped_up.size == periods.size and extras.size == periods.size and every m, period in topped_up {
    period.bought == periods[m].bought + extras[m] and identical(period.orders, periods[m].orders)
  }
}

// The fewest extra beans with which a month could make all its orders.
fn beans_short(previous: Month, period: Period, terms: Terms) -> Weight {
  spec stock = previous.stock_with(period.bought)
  claim every more: Stock {
    if more.cocoa == stock.cocoa and more.beans >= stock.beans {
      can_supply(more, terms.yields, in_orders(period.orders))
        == (more.beans >= stock.beans + result)
    }
  }

  held = previous.stock_with(period.bought)
  work = work_for(content_of(period.orders), held.cocoa, terms.yields)
  shortfall(work.to_roast, held.beans)
}

// Closes a month that has the credit for all its orders.
fn close_in_full(previous: Month, period: Period, terms: Terms) -> Month {
  proved require can_supply(
    previous.stock_with(period.bought),
    terms.yields,
    in_orders(period.orders),
  )
  claim identical(result, previous.next(period, terms)) and not result.is_overdrawn()

  month = previous.next(period, terms)
  proof cuts_nothing_needlessly(
    month.sales,
    period.orders,
    previous.stock_with(period.bought),
    terms.yields,
  )
  month
}
