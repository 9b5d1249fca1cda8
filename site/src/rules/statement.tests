import ./balance { Balance }
import ./plan { Plan }
import ./sales { Recipe }
import ../sample { sample_plan }

fn weights(statement: Statement) -> List<Kg> { Line.all.map(line => statement.weight_of(line)) }

fn january(plan: Plan, credit: Credit, in_whole_kg: Bool) -> List<Kg> {
  weights(Statement.over(Balance.of(plan).months[..1], credit, in_whole_kg))
}

test "ground cocoa's two uses still add up to what's roasted" {
  var plan = sample_plan()
  plan.set_sale(0, 0, 100.5)
  expect january(plan, :ground, false) == [0, 0, 80.6, 60.3, 20.3, 0, 0]
  expect january(plan, :ground, true) == [0, 0, 81, 60, 21, 0, 0]
}

test "at a tie, what's pressed is rounded the other way, and not what's bought" {
  var plan = sample_plan()
  plan.set_sale(0, 0, 105)
  plan.set_purchase(0, 12.5, :powder)
  expect january(plan, :powder, false) == [0, 12.5, 10.5, 0, 0, 0, 23]
  expect january(plan, :powder, true) == [0, 13, 10, 0, 0, 0, 23]
}

test "a column whose nearest kilograms add up keeps them, though the CSV's line can't" {
  var plan = sample_plan()
  while not plan.products.is_empty() { plan.remove_product(0) }
  plan.add_product("White", Recipe { butter: 100 })
  plan.add_product("Drink", Recipe { powder: 100 })
  plan.set_sale(0, 0, 8.4)
  plan.set_sale(1, 0, 20.5)
  plan.set_purchase(0, 12.5, :powder)
  expect january(plan, :powder, false) == [0, 12.5, 10.5, 20.5, 0, 0, 2.5]
  expect january(plan, :powder, true) == [0, 13, 11, 21, 0, 0, 3]
  moved = Balance.of(plan).months[0].powder.total.in_whole_kg()
  expect [moved.added, moved.used, moved.closing] == [23, 20, 3]
}

test "a year's weight is rounded from its true total" {
  var plan = sample_plan()
  plan.terms.life = 12
  while not plan.products.is_empty() { plan.remove_product(0) }
  for m in 1..12 { plan.set_purchase(m, 0.4, :butter) }
  expect weights(Statement.over(Balance.of(plan).months[..12], :butter, true))
    == [0, 4, 0, 0, 0, 0, 4]
}

// Purchases of the four credits and sales of the three products, in tenths of a kilogram.
data Draw { bought: [u8; 4], sold: [u8; 3] }

// The nearest kilogram, written apart from `nearest` so that they can't share a mistake.
fn half_up(weight: Kg) -> Kg { Kg(weight.to_int(:half_up)) }

fn adds_up(lines: [Kg]) -> Bool { lines[..3].sum() == lines[3..].sum() }

test "any column is the nearest kilograms, unless those wouldn't add up" (draws: [Draw; 5]) {
  var plan = sample_plan()
  for m, draw in draws {
    for c, credit in Credit.all { plan.set_purchase(m, Kg.units(draw.bought[c]), credit) }

    for product, sold in draw.sold { plan.set_sale(product, m, Kg.units(Int(sold) * 3)) }
  }

  months = Balance.of(plan).months
  for credit in Credit.all {
    for (from, to) in [(0, 1), (1, 2), (2, 3), (3, 4), (4, 5), (0, 12)] {
      exact = weights(Statement.over(months[from..to], credit, false))
      shown = weights(Statement.over(months[from..to], credit, true))
      expect adds_up(shown) and (shown == exact.map(half_up)) == adds_up(exact.map(half_up))
      for i, weight in shown {
        expect weight == half_up(weight) and (weight - exact[i]).abs() < 1
      }
    }
  }
}
