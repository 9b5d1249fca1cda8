import ../sample { sample_plan }

type Product = Int where 0 <= it <= 2

// The claims on `room_for` are about the room and 100 g more, so the line mustn't say more.
test "whatever the room is, its line speaks for one weight alone" (
  entries: [(u16, u8, u8, u8); 5],
  month: u8,
  product: Product,
) {
  var plan = sample_plan()
  for m, (bought, dark, white, drink) in entries {
    plan.set_purchase(m, Kg.units(bought), :beans)
    for p, planned in [dark, white, drink] { plan.set_sale(p, m, Kg(planned)) }
  }

  (at, balance) = (month % 6, Balance.of(plan))
  (note, room) = (sale_note(plan, balance, at, product), room_for(plan, balance, at, product))
  if balance.months[at].sales[product].overdrawn() > 0 {
    expect not note.contains("room")
  } else {
    expect note.contains("holds for exactly that weight") and note.contains("rounding")
    expect note.contains(if room == 0 { "a larger one" } else { "room for {kg(room)} more" })
    expect not note.contains("no room")
  }
}
