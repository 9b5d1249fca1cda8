// How much of each of a month's planned sales may carry the claim.
import ./amounts { Kg, Share, Weight, part_of, step, whole }
import ./processing { Cocoa, Need, Work, Yields, is_enough, work_for }

// Each ingredient's share of a product's weight. The rest is sugar, milk and so on.
pub data Recipe { ground: Share = 0, butter: Share = 0, powder: Share = 0 }
  where 0 < ground + butter + powder <= 100, "a recipe needs some cocoa, and at most 100% in all"

pub data Order { recipe: Recipe, planned: Weight }

// `claimed` is the part of an order that may carry the claim, and `content` is the cocoa in that.
pub type Sale {
  pub readonly order: Order,
  pub readonly claimed: Weight,
  pub readonly content: Cocoa,
}
  claim @claimed <= @order.planned
  claim @content.as_need() == in_product(@order.recipe, @claimed)

// An amount of each credit, such as a month buys, or its sales can draw on.
pub data Stock { beans: Weight = 0, cocoa: Cocoa = Cocoa {} }

pub spec fn in_product(recipe: Recipe, weight: Kg) -> Need {
  Need {
    ground: Kg.units((weight.units * recipe.ground.units).ceil_div(whole)),
    butter: Kg.units((weight.units * recipe.butter.units).ceil_div(whole)),
    powder: Kg.units((weight.units * recipe.powder.units).ceil_div(whole)),
  }
}

pub spec fn in_sales(sales: [Sale]) -> Need {
  Need {
    ground: sales.sum(sale => sale.content.ground),
    butter: sales.sum(sale => sale.content.butter),
    powder: sales.sum(sale => sale.content.powder),
  }
}

pub spec fn in_orders(orders: [Order]) -> Need {
  Need {
    ground: orders.sum(order => in_product(order.recipe, order.planned).ground),
    butter: orders.sum(order => in_product(order.recipe, order.planned).butter),
    powder: orders.sum(order => in_product(order.recipe, order.planned).powder),
  }
}

spec fn both(a: Need, b: Need) -> Need {
  Need { ground: a.ground + b.ground, butter: a.butter + b.butter, powder: a.powder + b.powder }
}

// Whether there's any way at all to roast and press this stock so that it meets the need.
pub spec fn can_supply(stock: Stock, yields: Yields, need: Need) -> Bool {
  any work: Work {
    work.to_roast <= stock.beans and is_enough(work, need, stock.cocoa, yields)
  }
}

// Whether a sale has all that it can get, once the sales ahead of it have had theirs.
pub spec fn is_served(sale: Sale, ahead: [Sale], stock: Stock, yields: Yields) -> Bool {
  one_more = in_product(sale.order.recipe, sale.claimed + step)
  sale.claimed == sale.order.planned
    or not can_supply(stock, yields, both(in_sales(ahead), one_more))
}

pub fn Recipe.content(self, weight: Weight) -> Cocoa {
  claim result.as_need() == in_product(self, weight)

  Cocoa {
    ground: part_of(weight, @ground),
    butter: part_of(weight, @butter),
    powder: part_of(weight, @powder),
  }
}

// The cocoa that it takes to make all these orders in full.
pub fn content_of(orders: [Order]) -> Cocoa {
  claim result.as_need() == in_orders(orders)

  var total = Cocoa {}
  for i, order in orders {
    invariant total.as_need() == in_orders(orders[..i])

    total = total.plus(order.recipe.content(order.planned))
  }

  total
}

// The part of the order that would overdraw the balance.
pub fn Sale.overdrawn(self) -> Weight { @order.planned - @claimed }

// Serves the orders in turn, and returns their sales and all the cocoa in those.
pub fn serve(orders: [Order], stock: Stock, yields: Yields) -> (List<Sale>, Cocoa) {
  claim result.0.size == orders.size
  claim every i, sale in result.0 { sale.order == orders[i] }
  claim every i, sale in result.0 { is_served(sale, result.0[..i], stock, yields) }
  claim result.1.as_need() == in_sales(result.0)
  claim can_supply(stock, yields, in_sales(result.0))

  var sales = List<Sale>(), taken = Cocoa {}
  prove is_enough(Work { to_roast: 0, to_press: 0 }, taken.as_need(), stock.cocoa, yields)
  for order in orders {
    invariant taken.as_need() == in_sales(sales) and can_supply(stock, yields, taken.as_need())

    claimed = most_claimable(order, taken, stock, yields)
    content = order.recipe.content(claimed)
    sales.push(Sale { order, claimed, content })
    taken = taken.plus(content)
  }

  (sales, taken)
}

// There are no false alarms: if the stock could supply every order, then no sale is cut short.
pub proof fn cuts_nothing_needlessly(sales: [Sale], orders: [Order], stock: Stock, yields: Yields) {
  require sales.size == orders.size and can_supply(stock, yields, in_orders(orders))
  require every i, sale in sales {
    sale.order == orders[i] and is_served(sale, sales[..i], stock, yields)
  }

  claim every sale in sales { sale.claimed == sale.order.planned }

  prove every i in 0..sales.size {
    sales[i].claimed == orders[i].planned and in_sales(sales[..i + 1]) == in_orders(orders[..i + 1])
  } by {
    prove orders == orders[..i + 1] + orders[i + 1..]
    prove is_within(in_orders(orders[..i + 1]), in_orders(orders))
    prove in_sales(sales[..i]) == in_orders(orders[..i])
    prove if sales[i].claimed < orders[i].planned {
      is_within(
        both(in_sales(sales[..i]), in_product(orders[i].recipe, sales[i].claimed + step)),
        in_orders(orders),
      )
    }
  }
}

// There's only one way to serve some orders in turn from a stock.
pub proof fn serves_one_way(a: [Sale], b: [Sale], stock: Stock, yields: Yields) {
  require a.size == b.size and every i, sale in a { sale.order == b[i].order }
  require can_supply(stock, yields, in_sales(a)) and can_supply(stock, yields, in_sales(b))
  require every i, sale in a { is_served(sale, a[..i], stock, yields) }
  require every i, sale in b { is_served(sale, b[..i], stock, yields) }
  claim identical(a, b)

  if a.size > 0 {
    spec last = a.size - 1
    prove is_within(in_sales(a[..last]), in_sales(a))
      and is_within(in_sales(b[..last]), in_sales(b))
    serves_one_way(a[..last], b[..last], stock, yields)
    spec ahead = in_sales(a[..last])
    spec recipe = a[last].order.recipe
    prove if a[last].claimed < b[last].claimed {
      is_within(both(ahead, in_product(recipe, a[last].claimed + step)), in_sales(b))
    }

    prove if b[last].claimed < a[last].claimed {
      is_within(both(ahead, in_product(recipe, b[last].claimed + step)), in_sales(a))
    }

    prove a[last].claimed == b[last].claimed
  }
}

spec fn is_within(part: Need, all: Need) -> Bool {
  part.ground <= all.ground and part.butter <= all.butter and part.powder <= all.powder
}

// A product only carries the claim if all its ingredients do, so this searches for the largest
// weight whose ingredients can all be had on top of what's `taken`.
fn most_claimable(order: Order, taken: Cocoa, stock: Stock, yields: Yields) -> Weight {
  proved require can_supply(stock, yields, taken.as_need())
  spec ahead = taken.as_need()
  claim result <= order.planned
  claim can_supply(stock, yields, both(ahead, in_product(order.recipe, result)))
  claim result == order.planned
    or not can_supply(stock, yields, both(ahead, in_product(order.recipe, result + step)))

  if fits(taken.plus(order.recipe.content(order.planned)), stock, yields) { return order.planned }

  var fitting: Weight = 0, too_much = order.planned
  while too_much - fitting > step {
    middle = (fitting + too_much).div(2, :down)
    if fits(taken.plus(order.recipe.content(middle)), stock, yields) {
      fitting = middle
    } else {
      too_much = middle
    }
  }

  fitting
}

fn fits(need: Cocoa, stock: Stock, yields: Yields) -> Bool {
  claim result == can_supply(stock, yields, need.as_need())

  work_for(need, stock.cocoa, yields).to_roast <= stock.beans
}
