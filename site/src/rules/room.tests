import ../sample { sample_plan }

fn room_in_sample(month: Size, product: Size) -> Kg {
  plan = sample_plan()
  room_for(plan, Balance.of(plan), month, product)
}

test "only the beans that would expire are free, since April needs February's" {
  expect room_in_sample(0, 0) == 400 and room_in_sample(2, 1) == 400
}

test "there's no room in a month that has no credit" {
  expect room_in_sample(4, 1) == 0 and room_in_sample(7, 0) == 0
}

test "a powder product can have the stranded powder" {
  // April strands 85 kg, which is enough for 340 kg of Drink.
  expect room_in_sample(3, 2) == 340
}

type Product = Int where 0 <= it <= 2

test "the room can be sold, and 100 g more can't" (
  entries: [(u16, u8); 5],
  month: u8,
  product: Product,
) {
  var plan = sample_plan()
  for m, (bought, white) in entries {
    plan.set_purchase(m, Kg.units(bought))
    plan.set_sale(1, m, Kg(white))
  }

  (at, before) = (month % 5, Balance.of(plan))
  (planned, room) = (plan.products[product].sales[at], room_for(plan, before, at, product))
  plan.set_sale(product, at, planned + room)
  expect Balance.of(plan).claimed() >= before.claimed() + room

  plan.set_sale(product, at, planned + room + step)
  after = Balance.of(plan)
  var is_any_cut = after.months[at].sales[product].overdrawn() > 0
  for m, books in after.months {
    for p, sale in books.sales {
      is_any_cut = is_any_cut or sale.claimed < before.months[m].sales[p].claimed
    }
  }

  expect is_any_cut
}
