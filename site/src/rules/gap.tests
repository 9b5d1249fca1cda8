import ./amounts { Kg }
import ./ledger { keep_books }
import ./processing { Yields }
import ./sales { Order, Recipe }

const yields = Yields { ground: 80, butter: 40, powder: 50 }
const empty = Month.before_plan([], 1)

fn period(bought: Weight, white: Weight, drink: Weight) -> Period {
  orders: List<Order> = [
    Order { recipe: Recipe { butter: 32 }, planned: white },
    Order { recipe: Recipe { powder: 40 }, planned: drink },
  ]
  Period { bought: Stock { beans: bought }, orders }
}

test "the beans bought for one month's butter also cover the next month's powder" {
  periods = [period(30, 100, 0), period(0, 0, 110)]
  expect top_ups(empty, periods, Terms { yields, life: 2 }) == [70, 10]
  expect top_ups(empty, periods, Terms { yields, life: 1 }) == [70, 110]
}

test "the top-ups close the gap, and none could be 100 g less" (
  draws: [(u8, u8, u8); 6],
  life: Bool,
) {
  terms = Terms { yields, life: if life { 2 } else { 4 } }
  var periods = draws.map(draw => period(Kg(draw.0), Kg.units(draw.1) * 7, Kg.units(draw.2) * 9))
  extras = top_ups(empty, periods, terms)
  expect extras.find_where(extra => extra > 0)
    == keep_books(empty, periods, terms).find_where(month => month.is_overdrawn())

  for m, extra in extras { periods[m].bought.beans += extra }
  expect keep_books(empty, periods, terms).all(month => not month.is_overdrawn())
  for m, extra in extras {
    if extra == 0 { continue }
    periods[m].bought.beans -= 0.1
    expect keep_books(empty, periods, terms)[m].is_overdrawn()
    periods[m].bought.beans += 0.1
  }
}
