// The sentences that explain the cell which the grid's cursor is on.
import ../rules/amounts { Kg }
import ../rules/balance { Balance }
import ../rules/month { Credit }
import ../rules/plan { Plan }
import ../rules/room { room_for }
import ../wording { kg, long_month, short_month }

// Says how long a purchase counts, and follows beans to the end of their life. Any other purchase
// shares its lot with what's made from the same month's beans, so it has no fate of its own.
pub fn purchase_note(plan: Plan, balance: Balance, month: Size, credit: Credit) -> Text {
  last = long_month(plan.date_of(plan.last_month_of(month)))
  if plan.purchases[month].weight_of(credit) == 0 {
    return "{credit.label} bought now would count until the end of {last}."
  }

  if credit is not :beans { return "This {credit.noun} counts until the end of {last}." }

  beans = balance.fate_of(month, :beans)
  fates = weights([
    (beans.used, "is roasted"),
    (beans.expired, "expires unused"),
    (beans.closing, "is left over"),
  ])
  "These beans count until the end of {last}: {fates}."
}

pub fn sale_note(plan: Plan, balance: Balance, month: Size, product: Size) -> Text {
  sale = balance.months[month].sales[product]
  if sale.overdrawn() > 0 {
    share = if sale.claimed == 0 { "None of it" } else { "Only {kg(sale.claimed)}" }
    return "{share} may carry the claim, and {kg(sale.overdrawn())} would overdraw the balance."
  }

  room = room_for(plan, balance, month, product)
  covered = if sale.claimed == 0 {
    "Nothing is planned."
  } else {
    "All {kg(sale.claimed)} may carry the claim."
  }

  limit = "This holds for exactly that weight: rounding can"
  if room == 0 {
    return "{covered} Another 100 g wouldn't fit. {limit} let a larger one through."
  }

  "{covered} There's room for {kg(room)} more, without cutting any other sale. {limit} make other weights differ."
}

pub fn claimed_note(balance: Balance, month: Size) -> Text {
  books = balance.months[month]
  "{kg(books.claimed())} of {kg(books.planned())} may carry the claim. That takes roasting "
    + "{kg(books.beans.total.used)} of beans, and pressing {kg(books.pressed)} of ground cocoa."
}

pub fn overdrawn_note(plan: Plan, balance: Balance, month: Size) -> Text {
  var cuts = List<Text>()
  for p, sale in balance.months[month].sales {
    if sale.overdrawn() > 0 {
      cuts.push("{kg(sale.overdrawn())} of {plan.products[p].name}")
    }
  }

  if cuts.is_empty() {
    "Every planned sale is covered."
  } else {
    "There's no credit for {cuts.join(", ")}."
  }
}

pub fn top_up_note(balance: Balance, month: Size) -> Text {
  extra = balance.top_ups[month]
  once = if balance.top_ups[..month].any(earlier => earlier > 0) {
    ", once the earlier gaps are closed"
  } else {
    ""
  }

  if extra == 0 {
    "No more beans are needed{once}."
  } else {
    "Buying {kg(extra)} more covers this month{once}."
  }
}

// Lists what's left of a credit by the month in which it will expire.
pub fn credit_note(plan: Plan, balance: Balance, month: Size, credit: Credit) -> Text {
  var lots = List<(Kg, Text)>()
  account = balance.months[month].account(credit)
  for i, lot in account.lots {
    bought_in = month - (account.lots.size - 1 - i)
    lots.push(
      (lot.closing, "lasts through {short_month(plan.date_of(plan.last_month_of(bought_in)))}")
    )
  }

  if lots.all(lot => lot.0 == 0) { "None is left at the month's end." } else { "{weights(lots)}." }
}

fn weights(parts: [(Kg, Text)]) -> Text {
  parts.filter(part => part.0 > 0).map(part => "{kg(part.0)} {part.1}").join(", ")
}
