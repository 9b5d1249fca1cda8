import ../sample { sample_plan }
import ./month { Terms }
import ./processing { Yields }
import ./sales { Recipe }

fn room_in_sample(month: Size, product: Size) -> Kg {
  plan = sample_plan()
  room_for(plan, Balance.of(plan), month, product)
}

test "only the beans that would expire are free, since April needs February's" {
  expect room_in_sample(0, 0) == 400 and room_in_sample(2, 1) == 400
}

test "there's no room in a month that has no credit" {
  expect room_in_sample(4, 1) == 0 and room_in_sample(7, 0) == 0
}

test "a powder product can have the stranded powder" {
  // April strands 85 kg, which is enough for 340 kg of Drink.
  expect room_in_sample(3, 2) == 340
}

test "the room stops at a cell's limit" {
  var plan = sample_plan()
  plan.set_purchase(5, max_entry, :beans)
  plan.set_purchase(6, max_entry, :beans)
  plan.set_sale(0, 6, 10)
  expect room_for(plan, Balance.of(plan), 6, 0) == max_entry - 10
}

// Whether the sale wouldn't be covered with `more` added, or any other would lose by it.
fn would_cut(plan: Plan, month: Size, product: Size, more: Kg) -> Bool {
  var changed = copy plan
  changed.set_sale(product, month, plan.products[product].sales[month] + more)
  (earlier, after) = (Balance.of(plan), Balance.of(changed))
  for m, books in after.months {
    for p, sale in books.sales {
      if sale.claimed < earlier.months[m].sales[p].claimed { return true }
    }
  }

  after.months[month].sales[product].overdrawn() > 0
}

type Product = Int where 0 <= it <= 2

test "the room can be sold, and 100 g more can't" (
  entries: [(u16, u8, u8, u8); 5],
  month: u8,
  product: Product,
) {
  var plan = sample_plan()
  for m, (bought, dark, white, drink) in entries {
    plan.set_purchase(m, Kg.units(bought), :beans)
    for p, planned in [dark, white, drink] { plan.set_sale(p, m, Kg(planned)) }
  }

  (at, earlier) = (month % 5, Balance.of(plan))
  (planned, room) = (plan.products[product].sales[at], room_for(plan, earlier, at, product))
  expect room == 0 or not would_cut(plan, at, product, room)
  expect would_cut(plan, at, product, room + step)

  plan.set_sale(product, at, planned + room)
  expect Balance.of(plan).claimed() >= earlier.claimed() + room
}

// February's White presses all of January's beans. A Drink in January has some of them pressed a
// month sooner, which costs nothing but a second rounding.
fn tight_plan() -> Plan {
  var plan = Plan.blank(2027)
  plan.terms = Terms { yields: Yields { ground: 80, butter: 40, powder: 50 }, life: 3 }
  plan.add_product("Drink", Recipe { powder: 40 })
  plan.add_product("White", Recipe { butter: 32 })
  plan.set_purchase(0, 100, :beans)
  plan.set_sale(1, 1, 100)
  plan
}

// These two are where the claims stop.
test "a larger sale than the room can be harmless, if it rounds well" {
  plan = tight_plan()
  expect room_for(plan, Balance.of(plan), 0, 0) == 0
  expect would_cut(plan, 0, 0, 0.1) and not would_cut(plan, 0, 0, 100)
}

test "a smaller sale than the room can cut another, if it rounds badly" {
  var plan = tight_plan()
  plan.set_purchase(0, 100.2, :beans)
  expect room_for(plan, Balance.of(plan), 0, 0) == 15
  expect would_cut(plan, 0, 0, 10.1) and not would_cut(plan, 0, 0, 15)
}

test "the room counts opening and bought credit" {
  var plan = sample_plan()
  plan.set_purchase(7, 32, :butter)
  expect room_for(plan, Balance.of(plan), 8, 1) == 100

  // The powder expires after January, and would make 80 kg of Drink.
  var drinks = Plan.blank(2027)
  drinks.add_product("Drink", Recipe { powder: 25 })
  expect drinks.set_opening(drinks.date_of(-11), 20, :powder)
  expect [0, 1].map(month => room_for(drinks, Balance.of(drinks), month, 0)) == [80, 0]
}
