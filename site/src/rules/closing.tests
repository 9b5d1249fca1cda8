import ../sample { sample_plan }
import ./month { Terms }
import ./processing { Yields }
import ./sales { Recipe }

test "closing the sample's gap buys for April and May, and leaves no gap" {
  closed = with_gap_closed(sample_plan()) else panic("the sample's gap is small")
  expect closed.purchases[..6].map(bought => bought.beans) == [1000, 400, 0, 50, 100, 0]
  after = Balance.of(closed)
  expect after.first_overdrawn() is none and after.claimed() == 1520 and after.beans_short() == 0
  expect with_gap_closed(closed) == closed
}

test "the gap can be closed up to a cell's limit, and not past it" {
  var plan = sample_plan()
  plan.set_sale(0, 6, max_entry)
  expect with_gap_closed(plan)?.purchases[6].beans == max_entry
  plan.set_sale(1, 6, 0.1)
  expect with_gap_closed(plan) is none
}

// This is where the claims stop. Older powder expires sooner, so the pressings fall in other months
// and lose less to rounding.
test "buying sooner than is suggested can save a few hundred grams" {
  var plan = Plan.blank(2027)
  plan.terms = Terms { yields: Yields { ground: 80, butter: 40, powder: 50 }, life: 3 }
  plan.add_product("White", Recipe { butter: 32 })
  plan.add_product("Drink", Recipe { powder: 40 })
  plan.set_purchase(0, 0.6, :beans)
  plan.set_sale(0, 1, 0.2)
  plan.set_sale(0, 2, 0.3)
  plan.set_sale(0, 4, 0.2)
  plan.set_sale(1, 0, 0.3)
  plan.set_sale(1, 3, 0.4)
  expect Balance.of(plan).beans_short() == 1.0

  plan.set_purchase(0, 0.7, :beans)
  expect 0.1 + Balance.of(plan).beans_short() == 0.8
}

// The claims stop here too. February presses January's beans first, so some of its powder expires
// before March, which has to press again and round again.
test "buying more than is suggested can open a gap of 100 g" {
  var plan = Plan.blank(2027)
  plan.terms.life = 2
  plan.add_product("White", Recipe { butter: 32 })
  plan.add_product("Drink", Recipe { powder: 40 })
  plan.set_sale(0, 1, 100)
  plan.set_sale(1, 2, 600)
  var closed = with_gap_closed(plan) else panic("the gap is small")
  closed.set_purchase(0, 20, :beans)
  expect Balance.of(closed).beans_short() == 0.1
}
