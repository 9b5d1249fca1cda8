// The beans that it takes to close the gap, so that every planned sale may carry the claim.
import ./amounts { Weight, shortfall }
import ./ledger { before, is_ledger }
import ./month { Month, Period, Terms, overdraws_only_if_short }
import ./processing { work_for }
import ./sales { Stock, can_supply, content_of, in_orders }

// Returns the beans to add to each month's purchase. They're bought as late as they can be, so that
// none expires, and each month counts on the powder and butter that earlier ones will leave.
pub fn top_ups(start: Month, periods: [Period], terms: Terms) -> List<Weight> {
  claim result.size == periods.size

  // Once the earlier months have theirs, a month is overdrawn just if it gets less than this.
  claim every other: List<Period>, months: List<Month> {
    if adds_only_beans(other, periods) and is_ledger(months, start, other, terms) {
      every m in 0..periods.size {
        if is_topped_up(other, periods, result, m) {
          months[m].is_overdrawn() == (other[m].bought.beans < periods[m].bought.beans + result[m])
        }
      }
    }
  }

  var extras = List<Weight>(), previous = copy start
  for m, period in periods {
    invariant extras.size == m
    invariant every other: List<Period>, months: List<Month> {
      if adds_only_beans(other, periods)
          and is_ledger(months, start, other, terms)
          and is_topped_up(other, periods, extras, m) {
        identical(previous, before(months, start, m))
      }
    }

    invariant every other: List<Period>, months: List<Month> {
      if adds_only_beans(other, periods) and is_ledger(months, start, other, terms) {
        every i in 0..m {
          if is_topped_up(other, periods, extras, i) {
            months[i].is_overdrawn()
              == (other[i].bought.beans < periods[i].bought.beans + extras[i])
          }
        }
      }
    }

    extra = beans_short(previous, period, terms)
    prove every other: List<Period>, months: List<Month> {
      if adds_only_beans(other, periods)
          and is_ledger(months, start, other, terms)
          and is_topped_up(other, periods, extras, m) {
        months[m].is_overdrawn() == (other[m].bought.beans < period.bought.beans + extra)
      }
    } by {
      overdraws_only_if_short(months[m], previous, other[m], terms)
    }

    bought = Stock { ..period.bought, beans: period.bought.beans + extra }
    previous = previous.next(Period { bought, orders: copy period.orders }, terms)
    extras.push(extra)
  }

  extras
}

// Whether `other` has the same orders and cocoa as `periods`, and at least their beans.
pub spec fn adds_only_beans(other: [Period], periods: [Period]) -> Bool {
  other.size == periods.size and every m, period in other {
    period.bought.beans >= periods[m].bought.beans
      and period.bought.cocoa == periods[m].bought.cocoa
      and identical(period.orders, periods[m].orders)
  }
}

// Whether each month before `end` buys just its extra beans more.
pub spec fn is_topped_up(other: [Period], periods: [Period], extras: [Weight], end: Int) -> Bool {
  require end <= other.size and end <= periods.size and end <= extras.size

  every m in 0..end { other[m].bought.beans == periods[m].bought.beans + extras[m] }
}

// The fewest extra beans with which a month could make all its orders.
fn beans_short(previous: Month, period: Period, terms: Terms) -> Weight {
  spec stock = previous.stock_with(period.bought)
  claim every more: Stock {
    if more.cocoa == stock.cocoa and more.beans >= stock.beans {
      can_supply(more, terms.yields, in_orders(period.orders))
        == (more.beans >= stock.beans + result)
    }
  }

  held = previous.stock_with(period.bought)
  work = work_for(content_of(period.orders), held.cocoa, terms.yields)
  shortfall(work.to_roast, held.beans)
}
