import ./account { Movement }
import ./sales { Recipe }

const terms = Terms { yields: Yields { ground: 80, butter: 40, powder: 50 }, life: 2 }
const empty = Month.before_plan([], 2)

fn dark(planned: Weight) -> Order { Order { recipe: Recipe { ground: 60, butter: 8 }, planned } }

fn figures(moved: Movement) -> List<Kg> {
  [moved.opening, moved.added, moved.used, moved.expired, moved.closing]
}

test "a month roasts and presses just what its sales need" {
  month = empty.next(Period { bought: Stock { beans: 150 }, orders: [dark(100)] }, terms)
  expect figures(month.beans.total) == [0, 150, 100, 0, 50]
  expect figures(month.ground.total) == [0, 80, 80, 0, 0]
  expect figures(month.butter.total) == [0, 8, 8, 0, 0]
  expect figures(month.powder.total) == [0, 10, 0, 0, 10]
  expect month.pressed == 20 and not month.is_overdrawn()
}

test "powder expires with the beans that it came from, however late they're pressed" {
  first = empty.next(Period { bought: Stock { beans: 150 }, orders: [] }, terms)
  second = first.next(Period { bought: Stock { beans: 0 }, orders: [dark(100)] }, terms)
  expect figures(second.beans.total) == [150, 0, 100, 50, 0]
  expect figures(second.powder.total) == [0, 10, 0, 10, 0]
  expect second.next(Period { bought: Stock { beans: 0 }, orders: [dark(1)] }, terms).claimed() == 0
}

test "the older beans go into the chocolate, and the newer ones to the press" {
  first = empty.next(Period { bought: Stock { beans: 75 }, orders: [] }, terms)
  second = first.next(Period { bought: Stock { beans: 25 }, orders: [dark(100)] }, terms)
  expect second.powder.closing_lots() == [0, 10]
}

test "a pressing of two purchases gives powder with both their dates" {
  lossless = Terms { yields: Yields { ground: 100, butter: 50, powder: 50 }, life: 2 }
  white = Order { recipe: Recipe { butter: 100 }, planned: 50 }
  drink = Order { recipe: Recipe { powder: 100 }, planned: 50 }
  january = empty.next(Period { bought: Stock { beans: 50 }, orders: [] }, lossless)
  february = january.next(Period { bought: Stock { beans: 50 }, orders: [white] }, lossless)
  expect february.powder.lots.map(lot => lot.added) == [25, 25]
  expect february.next(Period { bought: Stock { beans: 0 }, orders: [drink] }, lossless).claimed()
    == 25
}

test "only what an account lacks is made, even if older beans then expire" {
  first = empty.next(Period { bought: Stock { beans: 150 }, orders: [] }, terms)
  bought = Stock { cocoa: Cocoa { ground: 100, butter: 4 } }
  second = first.next(Period { bought, orders: [dark(100)] }, terms)
  expect figures(second.beans.total) == [150, 0, 0, 150, 0]
  expect figures(second.ground.total) == [0, 100, 70, 0, 30]
  expect figures(second.butter.total) == [0, 8, 8, 0, 0]
}

test "ground cocoa in stock keeps its date when it's pressed, and the rest of it expires" {
  bought = Stock { cocoa: Cocoa { ground: 100 } }
  first = empty.next(Period { bought, orders: [] }, terms)
  second = first.next(Period { bought: Stock {}, orders: [dark(100)] }, terms)
  expect figures(second.ground.total) == [100, 0, 80, 20, 0]
  expect figures(second.powder.total) == [0, 10, 0, 10, 0]
}

test "powder that's bought covers no butter" {
  bought = Stock { cocoa: Cocoa { ground: 60, powder: 1000 } }
  month = empty.next(Period { bought, orders: [dark(100)] }, terms)
  expect month.claimed() == 75 and month.pressed == 15
}
