// The steps of the proofs in ledger.stet.
part of ledger

proof fn has_a_lot_for_each_month(months: [Month], periods: [Period], terms: Terms, m: Int) {
  require is_ledger(months, periods, terms) and 0 <= m < months.size
  claim months[m].beans.lots.size == m + 1

  if m > 0 { has_a_lot_for_each_month(months, periods, terms, m - 1) }
}

// No lot that has reached the end of its life has anything left.
spec fn is_cleared(month: Month, life: Int) -> Bool {
  every credit: Credit {
    every i, lot in month.account(credit).lots {
      if i + life <= month.beans.lots.size { lot.closing == 0 }
    }
  }
}

// An old lot has no beans to roast, so it gets no ground cocoa, and so no butter or powder either.
proof fn uses_no_old_lot(
  month: Month,
  previous: Month,
  period: Period,
  terms: Terms,
  credit: Credit,
) {
  require month.follows(previous, period, terms) and is_cleared(previous, terms.life)
  claim every i, lot in month.account(credit).lots {
    if i + terms.life < month.beans.lots.size { lot.used == 0 }
  }

  prove every i, lot in month.account(:beans).lots {
    if i + terms.life < month.beans.lots.size { lot.used == 0 }
  }

  prove every i, lot in month.account(:ground).lots {
    if i + terms.life < month.beans.lots.size { lot.used == 0 }
  }
}

// The cocoa that a month's closing credit could still put in products, in thousandths of a step.
spec fn cocoa_held(month: Month, yields: Yields) -> Int {
  processed = month.ground.total.closing + month.butter.total.closing + month.powder.total.closing
  month.beans.total.closing.units * yields.ground.units + processed.units * whole
}

// The same for butter alone, in millionths of a step.
spec fn butter_held(month: Month, yields: Yields) -> Int {
  ground =
    month.beans.total.closing.units * yields.ground.units + month.ground.total.closing.units * whole
  ground * yields.butter.units + month.butter.total.closing.units * whole * whole
}

// What a month puts in products and still holds is no more than it held before and bought.
proof fn makes_nothing_from_nothing(month: Month, previous: Month, period: Period, terms: Terms) {
  require month.follows(previous, period, terms)

  spec yields = terms.yields
  spec roasted = period.bought.units * yields.ground.units
  claim cocoa_in(month).units * whole + cocoa_held(month, yields)
    <= cocoa_held(previous, yields) + roasted
  claim in_sales(month.sales).butter.units * whole * whole + butter_held(month, yields)
    <= butter_held(previous, yields) + roasted * yields.butter.units

  prove month.account(:beans).total.opening == previous.beans.total.closing
  prove month.account(:ground).total.opening == previous.ground.total.closing
  prove month.account(:butter).total.opening == previous.butter.total.closing
  prove month.account(:powder).total.opening == previous.powder.total.closing
  prove month.butter.total.added + month.powder.total.added <= month.pressed
  prove month.ground.total.added.units * whole
      + month.beans.total.closing.units * yields.ground.units
    <= previous.beans.total.closing.units * yields.ground.units + roasted
  prove (month.pressed + month.ground.total.closing).units * whole
      + month.beans.total.closing.units * yields.ground.units
    <= previous.ground.total.closing.units * whole
      + previous.beans.total.closing.units * yields.ground.units
      + roasted
}

// The same for all the months up to `m`, by induction.
proof fn stays_within_purchases(months: [Month], periods: [Period], terms: Terms, m: Int) {
  require is_ledger(months, periods, terms) and 0 <= m < months.size

  spec yields = terms.yields
  spec roasted = periods[..m + 1].sum(period => period.bought).units * yields.ground.units
  claim months[..m + 1].sum(month => cocoa_in(month)).units * whole + cocoa_held(months[m], yields)
    <= roasted
  claim months[..m + 1].sum(month => in_sales(month.sales).butter).units * whole * whole
      + butter_held(months[m], yields)
    <= roasted * yields.butter.units

  if m > 0 { stays_within_purchases(months, periods, terms, m - 1) }
  makes_nothing_from_nothing(months[m], before(months, m), periods[m], terms)
}
