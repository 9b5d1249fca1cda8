// The steps of the proofs in month.stet.
part of month

// The roasting and pressing that a month does are within its stock, and enough for its sales.
pub proof fn does_enough_work(month: Month, previous: Month, period: Period, terms: Terms) {
  require month.follows(previous, period, terms)

  spec stock = previous.stock_with(period.bought)
  spec done = Work { to_roast: month.beans.total.used, to_press: month.pressed }
  claim is_enough(done, in_sales(month.sales), stock.cocoa, terms.yields)
  claim can_supply(stock, terms.yields, in_sales(month.sales))

  prove month.account(:beans).total.opening == previous.beans.total.closing
  prove month.account(:ground).total.opening == previous.ground.total.closing
  prove month.account(:butter).total.opening == previous.butter.total.closing
  prove month.account(:powder).total.opening == previous.powder.total.closing
  prove is_enough(done, in_sales(month.sales), stock.cocoa, terms.yields)
}

// The sales fix the work, that fixes the beans' account, and each account fixes the next.
pub proof fn follows_one_way(a: Month, b: Month, previous: Month, period: Period, terms: Terms) {
  require a.follows(previous, period, terms) and b.follows(previous, period, terms)
  claim identical(a, b)

  does_enough_work(a, previous, period, terms)
  does_enough_work(b, previous, period, terms)
  serves_one_way(a.sales, b.sales, previous.stock_with(period.bought), terms.yields)
  prove a.pressed == b.pressed and a.beans.total.used == b.beans.total.used
  prove every first in 0..a.beans.lots.size {
    a.beans.since(first).added == b.beans.since(first).added
  } by {
    prove every i in 0..a.beans.lots.size { a.beans.lots[i].added == b.beans.lots[i].added }
    prove a.beans.lots[first..].map(lot => lot.added) == b.beans.lots[first..].map(lot => lot.added)
  }

  settles_one_way(a.account(:beans), b.account(:beans), previous.account(:beans), terms.life)
  settles_one_way(a.account(:ground), b.account(:ground), previous.account(:ground), terms.life)
  settles_one_way(a.account(:butter), b.account(:butter), previous.account(:butter), terms.life)
  settles_one_way(a.account(:powder), b.account(:powder), previous.account(:powder), terms.life)
}
