const yields = Yields { ground: 80, butter: 40, powder: 50 }
const dark = Recipe { ground: 60, butter: 8 }
const white = Recipe { butter: 32 }
const drink = Recipe { powder: 25 }

fn claimed(orders: [Order], beans: Weight, cocoa: Cocoa = Cocoa {}) -> List<Weight> {
  serve(orders, Stock { beans, cocoa }, yields).0.map(sale => sale.claimed)
}

test "an order is cut to what all its ingredients can cover" {
  // 100 kg of dark take 60 kg of ground cocoa, and 20 kg more to press, so 100 kg of beans.
  expect claimed([Order { recipe: dark, planned: 150 }], 100) == [100]
}

test "orders are served in turn" {
  orders = [Order { recipe: white, planned: 75 }, Order { recipe: dark, planned: 75 }]
  expect claimed(orders, 100) == [75, 25]
  expect claimed(orders.reversed(), 100) == [75, 25]
}

test "powder never covers butter" {
  expect claimed([Order { recipe: white, planned: 10 }], 0, cocoa: Cocoa { powder: 1000 }) == [0]
}

test "a later order can have the powder that an overdrawn one leaves" {
  orders = [Order { recipe: white, planned: 500 }, Order { recipe: drink, planned: 200 }]
  expect claimed(orders, 100) == [100, 160]
}
