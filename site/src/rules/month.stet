// One month's books: credit is bought, as much is roasted and pressed as the sales lack, and
// whatever has reached the end of its life expires.
import ./account { Account, settles_one_way, without_oldest }
import ./amounts { Kg, Weight, whole }
import ./processing { Cocoa, Work, Yields, is_enough, process, work_for }
import ./sales {
  Order, Sale, Stock, can_supply, cuts_nothing_needlessly, in_orders, in_sales, is_served, serve,
  serves_one_way,
}

part month_lemmas

pub table Credit | label: Str     | noun: Str {
  beans          | "Beans"        | "beans"
  ground         | "Ground cocoa" | "ground cocoa"
  butter         | "Cocoa butter" | "butter"
  powder         | "Cocoa powder" | "powder"
}

pub fn Credit.weight_in(self, stock: Stock) -> Weight {
  match self {
    :beans => stock.beans
    :ground => stock.cocoa.ground
    :butter => stock.cocoa.butter
    :powder => stock.cocoa.powder
  }
}

// How many months a credit lasts, counting the one of its purchase.
pub type Life = Int where 1 <= it <= 120, "must be from 1 to 120 months"

pub data Terms { yields: Yields, life: Life }

// What the team has planned for one month.
pub data Period { bought: Stock, orders: List<Order> }

// What's added to an account is what was `bought`, and what came of processing.
pub type Month {
  pub readonly beans: Account,
  pub readonly ground: Account,
  pub readonly butter: Account,
  pub readonly powder: Account,
  pub readonly bought: Stock,
  pub readonly pressed: Weight,
  pub readonly sales: List<Sale>,
}
  claim every credit: Credit { @account(credit).lots.size == @beans.lots.size }
  // Each ingredient is paid for from its own account, so powder never covers butter.
  claim @ground.total.used == in_sales(@sales).ground + @pressed
  claim @butter.total.used == in_sales(@sales).butter
  claim @powder.total.used == in_sales(@sales).powder
  // Beans are roasted only for the ground cocoa that's lacking, so none is then left or expires.
  claim @beans.total.used == 0 or (@ground.total.closing == 0 and @ground.total.expired == 0)
  // Processing never makes a credit in a lot that it didn't take one from.
  claim every i in 0..@beans.lots.size {
    @ground.lots[i].added <= @beans.lots[i].used + @bought_for(i).cocoa.ground
      and @butter.lots[i].added <= @ground.lots[i].used + @bought_for(i).cocoa.butter
      and @powder.lots[i].added <= @ground.lots[i].used + @bought_for(i).cocoa.powder
  }

// The month before a plan's first. `opening` has the credit that dates from each month up to it.
pub fn Month.before_plan(opening: [Stock], life: Life) -> Month {
  claim result.opens_with(opening, life)

  Month {
    beans: Account.before_plan(opening.map(lot => lot.beans), life),
    ground: Account.before_plan(opening.map(lot => lot.cocoa.ground), life),
    butter: Account.before_plan(opening.map(lot => lot.cocoa.butter), life),
    powder: Account.before_plan(opening.map(lot => lot.cocoa.powder), life),
    bought: Stock {},
    pressed: 0,
    sales: [],
  }
}

// Whether this month hands on just the opening credit whose life goes on after it.
pub spec fn Month.opens_with(self, opening: [Stock], life: Int) -> Bool {
  @beans.lots.size == opening.size and every credit: Credit {
    every i, lot in @account(credit).lots {
      lot.closing == if i + life <= opening.size { 0 } else { credit.weight_in(opening[i]) }
    }
  }
}

pub fn Month.account(self, credit: Credit) -> read Account {
  match credit {
    :beans => @beans
    :ground => @ground
    :butter => @butter
    :powder => @powder
  }
}

// What the month after this one has to draw on, if it buys `bought`.
pub fn Month.stock_with(self, bought: Stock) -> Stock {
  claim result.beans == @beans.total.closing + bought.beans
    and result.cocoa.ground == @ground.total.closing + bought.cocoa.ground
  claim result.cocoa.butter == @butter.total.closing + bought.cocoa.butter
    and result.cocoa.powder == @powder.total.closing + bought.cocoa.powder

  cocoa = Cocoa {
    ground: @ground.total.closing,
    butter: @butter.total.closing,
    powder: @powder.total.closing,
  }

  Stock { beans: @beans.total.closing + bought.beans, cocoa: cocoa.plus(bought.cocoa) }
}

// Whether this is the month that comes of `period`, after `previous`.
pub spec fn Month.follows(self, previous: Month, period: Period, terms: Terms) -> Bool {
  (every credit: Credit {
    @account(credit).follows(previous.account(credit), terms.life)
  })
    and @bought == period.bought
    and @earns_beans()
    and @converts_at(terms.yields)
    and (every first in 0..@beans.lots.size { @keeps_ages(first, terms.yields) })
    and previous.stock_with(period.bought) returns _
    and @processes_least(previous.stock_with(period.bought), terms.yields)
    and @sells(period.orders, previous.stock_with(period.bought), terms.yields)
}

// Bean credit comes from the month's purchase, and from nowhere else.
spec fn Month.earns_beans(self) -> Bool {
  @beans.total.added == @bought.beans
    and every i, lot in @beans.lots { lot.added == @bought_for(i).beans }
}

// A purchase earns credit in its own month's lot, which is the last.
spec fn Month.bought_for(self, lot: Int) -> Stock {
  if lot == @beans.lots.size - 1 { @bought } else { Stock {} }
}

// Butter and powder come together, from the same pressing.
spec fn Month.converts_at(self, yields: Yields) -> Bool {
  (@ground.total.added - @bought.cocoa.ground).units
      == @beans.total.used.units * yields.ground.units / whole
    and (@butter.total.added - @bought.cocoa.butter).units
      == @pressed.units * yields.butter.units / whole
    and (@powder.total.added - @bought.cocoa.powder).units
      == @pressed.units * yields.powder.units / whole
}

// Processing makes no credit younger or older: what it adds to the lots from `first` on is just the
// yield of what it took from those lots. The rest that's added there is the month's purchase.
pub spec fn Month.keeps_ages(self, first: Int, yields: Yields) -> Bool {
  require 0 <= first <= @beans.lots.size

  (roasted, pressed) = (@beans.since(first).used, @pressed_since(first))
  (@ground.since(first).added - @bought.cocoa.ground).units
      == roasted.units * yields.ground.units / whole
    and (@butter.since(first).added - @bought.cocoa.butter).units
      == pressed.units * yields.butter.units / whole
    and (@powder.since(first).added - @bought.cocoa.powder).units
      == pressed.units * yields.powder.units / whole
}

// The press gets the newest of the ground cocoa that's used.
pub spec fn Month.pressed_since(self, first: Int) -> Kg {
  require 0 <= first <= @beans.lots.size

  min(@ground.since(first).used, @pressed)
}

// No less roasting or pressing would do for these sales, so no credit is processed needlessly.
spec fn Month.processes_least(self, stock: Stock, yields: Yields) -> Bool {
  every other: Work {
    if is_enough(other, in_sales(@sales), stock.cocoa, yields) {
      @beans.total.used <= other.to_roast and @pressed <= other.to_press
    }
  }
}

spec fn Month.sells(self, orders: [Order], stock: Stock, yields: Yields) -> Bool {
  @sales.size == orders.size and every i, sale in @sales {
    sale.order == orders[i] and is_served(sale, @sales[..i], stock, yields)
  }
}

pub fn Month.next(self, period: Period, terms: Terms) -> Month {
  claim result.follows(self, period, terms)

  // The rules leave no choice, so they fix every figure of every lot and sale.
  claim every other: Month {
    if other.follows(self, period, terms) { identical(other, result) }
  } by {
    follows_one_way(other, result, self, period, terms)
  }

  (yields, life, bought) = (terms.yields, terms.life, period.bought)
  stock = @stock_with(bought)
  (sales, need) = serve(period.orders, stock, yields)
  work = work_for(need, stock.cocoa, yields)

  earned = with_purchase(List<Weight>.filled(@beans.lots.size + 1, 0), bought.beans)
  beans = @beans.next(earned, work.to_roast, life)
  new_ground = with_purchase(process(beans.used_lots(), yields.ground), bought.cocoa.ground)
  ground = @ground.next(new_ground, need.ground + work.to_press, life)

  prove every first in 0..beans.lots.size {
    (ground.since(first).added - bought.cocoa.ground).units
      == beans.since(first).used.units * yields.ground.units / whole
  }

  prove work.to_roast == 0 or ground.total.opening + ground.total.added == ground.total.used

  // The products get the oldest ground cocoa, so that what's left of a pressing lasts longest.
  to_press = without_oldest(ground.used_lots(), need.ground)
  new_butter = with_purchase(process(to_press, yields.butter), bought.cocoa.butter)
  new_powder = with_purchase(process(to_press, yields.powder), bought.cocoa.powder)
  butter = @butter.next(new_butter, need.butter, life)
  powder = @powder.next(new_powder, need.powder, life)

  prove every first in 0..beans.lots.size {
    to_press[first..].sum() == min(ground.since(first).used, work.to_press)
  }

  prove every first in 0..beans.lots.size {
    (butter.since(first).added - bought.cocoa.butter).units
      == to_press[first..].sum().units * yields.butter.units / whole
  }

  prove every first in 0..beans.lots.size {
    (powder.since(first).added - bought.cocoa.powder).units
      == to_press[first..].sum().units * yields.powder.units / whole
  }

  Month { beans, ground, butter, powder, bought, pressed: work.to_press, sales }
}

// Adds a month's purchase to its own lot, which is the last.
fn with_purchase(take lots: List<Weight>, bought: Weight) -> List<Weight> {
  proved require lots.size >= 1
  spec were = old lots
  claim result.size == were.size and result.sum() == were.sum() + bought
  claim every i, lot in result {
    lot == were[i] + if i == were.size - 1 { bought } else { 0 }
  }

  claim every first in 0..were.size { result[first..].sum() == were[first..].sum() + bought }

  lots[lots.size - 1] += bought
  lots
}

pub fn Month.planned(self) -> Kg { @sales.sum(sale => sale.order.planned) }
pub fn Month.claimed(self) -> Kg { @sales.sum(sale => sale.claimed) }

pub fn Month.overdrawn(self) -> Kg {
  claim result == @sales.sum(sale => sale.order.planned - sale.claimed)

  @planned() - @claimed()
}

pub fn Month.is_overdrawn(self) -> Bool {
  claim result != every sale in @sales { sale.claimed == sale.order.planned }

  @sales.any(sale => sale.claimed < sale.order.planned)
}

// A month is overdrawn just if there's no way to roast and press its stock for all its orders.
pub proof fn overdraws_only_if_short(month: Month, previous: Month, period: Period, terms: Terms) {
  require month.follows(previous, period, terms)

  spec stock = previous.stock_with(period.bought)
  claim month.is_overdrawn() != can_supply(stock, terms.yields, in_orders(period.orders))

  if can_supply(stock, terms.yields, in_orders(period.orders)) {
    cuts_nothing_needlessly(month.sales, period.orders, stock, terms.yields)
  } else if not month.is_overdrawn() {
    does_enough_work(month, previous, period, terms)
    prove every count in 0..=month.sales.size {
      in_sales(month.sales[..count]) == in_orders(period.orders[..count])
    }
  }
}
