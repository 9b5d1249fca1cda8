// Compares the ledger with a slow model that has no lots and no formulas. It keeps a token for each
// 100 g of credit, which holds the month of its purchase, and finds every amount by counting up.
import ./amounts { Percent }
import ./processing { Cocoa }
import ./sales { Order, Recipe }

type Tokens = List<Int>
data Shelves { beans: Tokens = [], ground: Tokens = [], butter: Tokens = [], powder: Tokens = [] }

fn take_oldest(edit tokens: Tokens, count: Int) -> Tokens? {
  if count > tokens.size { return none }
  tokens.sort()
  taken = tokens[..count].map(token => token)
  tokens.remove_range(0, count)
  taken
}

// Each token adds its yield to a pot, newest first, and a full pot makes a token.
fn processed(tokens: Tokens, rate: Percent) -> Tokens {
  var made = Tokens(), pot = 0
  for token in tokens.reversed() {
    pot += rate.units
    if pot >= 1000 {
      pot -= 1000
      made.push(token)
    }
  }

  made
}

fn needed(orders: [Order], share: fn(Recipe) -> Percent) -> Int {
  orders.sum(order => (order.planned.units * share(order.recipe).units + 999) / 1000)
}

// The shelves after making all these orders in full, or none if the beans run out.
fn after_making(orders: [Order], start: Shelves, yields: Yields) -> Shelves? {
  ground = needed(orders, recipe => recipe.ground)
  butter = needed(orders, recipe => recipe.butter)
  powder = needed(orders, recipe => recipe.powder)
  var to_press = 0, to_roast = 0
  while start.butter.size + to_press * yields.butter.units / 1000 < butter { to_press += 1 }
  while start.powder.size + to_press * yields.powder.units / 1000 < powder { to_press += 1 }
  while start.ground.size + to_roast * yields.ground.units / 1000 < ground + to_press {
    to_roast += 1
  }

  var shelves = start
  beans = try take_oldest(edit shelves.beans, to_roast)
  shelves.ground.append(processed(beans, yields.ground))
  _ = try take_oldest(edit shelves.ground, ground)
  pressed = try take_oldest(edit shelves.ground, to_press)
  shelves.butter.append(processed(pressed, yields.butter))
  shelves.powder.append(processed(pressed, yields.powder))
  _ = try take_oldest(edit shelves.butter, butter)
  _ = try take_oldest(edit shelves.powder, powder)
  shelves
}

fn claimable(orders: [Order], shelves: Shelves, yields: Yields) -> List<Order> {
  var served = List<Order>()
  for i, order in orders {
    served.push(copy order)
    while after_making(served, shelves, yields) is none {
      served[i].planned = Kg.units(served[i].planned.units - 1)
    }
  }

  served
}

fn lots_of(tokens: Tokens, months: Int) -> List<Kg> {
  List.filled_by(months, m => Kg.units(tokens.count(token => token == m)))
}

type Few = Int where 0 <= it <= 7
data Draw { bought: Few, cocoa: [Few; 3], dark: Few, white: Few, drink: Few }

// Half the draws buy none of a kind of cocoa, so that there's still processing to do.
fn stock_of(beans: Few, cocoa: [Few; 3]) -> Stock {
  weights = cocoa.map(few => Kg.units(max(few - 3, 0) * few))
  Stock {
    beans: Kg.units(beans * beans * 5),
    cocoa: Cocoa { ground: weights[0], butter: weights[1], powder: weights[2] },
  }
}

fn Shelves.buy(edit self, bought: Stock, month: Int) {
  @beans.grow_by(bought.beans.units, month)
  @ground.grow_by(bought.cocoa.ground.units, month)
  @butter.grow_by(bought.cocoa.butter.units, month)
  @powder.grow_by(bought.cocoa.powder.units, month)
}

fn period_of(draw: Draw) -> Period {
  orders: List<Order> = [
    Order { recipe: Recipe { ground: 58.5, butter: 11 }, planned: Kg.units(draw.dark * 7) },
    Order { recipe: Recipe { butter: 33 }, planned: Kg.units(draw.white * 3) },
    Order { recipe: Recipe { ground: 5, powder: 47 }, planned: Kg.units(draw.drink * 9) },
  ]
  Period { bought: stock_of(draw.bought, draw.cocoa), orders }
}

test "the ledger agrees with the model" (
  draws: [Draw; 8],
  earlier: [(Few, [Few; 3]); 7],
  opened: Few,
  extra_life: Few,
  kind: Few,
) {
  yields = Yields { ground: Percent(100 - kind * 7), butter: Percent(40 + kind), powder: 53 }
  terms = Terms { yields, life: extra_life + 1 }
  periods = draws.map(period_of)
  opening = earlier[..opened].map(((beans, cocoa)) => stock_of(beans, cocoa))

  // The model counts its months from the opening balance's first.
  var shelves = Shelves {}
  for bought_in, bought in opening {
    if bought_in + extra_life >= opened { shelves.buy(bought, bought_in) }
  }

  for i, month in keep_books(Month.before_plan(opening, terms.life), periods, terms) {
    m = opened + i
    shelves.buy(periods[i].bought, m)
    served = claimable(periods[i].orders, shelves, yields)
    left = after_making(served, shelves, yields) else panic("what's served can be made")
    shelves = Shelves {
      beans: left.beans.filter(bought_in => m - bought_in < extra_life),
      ground: left.ground.filter(bought_in => m - bought_in < extra_life),
      butter: left.butter.filter(bought_in => m - bought_in < extra_life),
      powder: left.powder.filter(bought_in => m - bought_in < extra_life),
    }

    expect month.sales.map(sale => sale.claimed) == served.map(order => order.planned)
    expect month.beans.closing_lots() == lots_of(shelves.beans, m + 1)
    expect month.ground.closing_lots() == lots_of(shelves.ground, m + 1)
    expect month.butter.closing_lots() == lots_of(shelves.butter, m + 1)
    expect month.powder.closing_lots() == lots_of(shelves.powder, m + 1)
  }
}

test "a later purchase doesn't cover an earlier sale" {
  terms = Terms { yields: Yields { ground: 80, butter: 40, powder: 50 }, life: 12 }
  orders: List<Order> = [Order { recipe: Recipe { ground: 80 }, planned: 10 }]
  months = keep_books(
    Month.before_plan([], terms.life),
    [
      Period { bought: Stock { beans: 0 }, orders },
      Period { bought: Stock { beans: 1000 }, orders },
    ],
    terms,
  )
  expect months.map(month => month.claimed()) == [0, 10]
}
