// The steps of the proofs in ledger.stet.
part of ledger

proof fn has_a_lot_for_each_month(
  months: [Month],
  start: Month,
  periods: [Period],
  terms: Terms,
  m: Int,
) {
  require is_ledger(months, start, periods, terms) and 0 <= m < months.size
  claim months[m].beans.lots.size == start.beans.lots.size + m + 1

  if m > 0 {
    has_a_lot_for_each_month(months, start, periods, terms, m - 1)
  }
}

// No lot that has reached the end of its life has anything left.
spec fn is_cleared(month: Month, life: Int) -> Bool {
  every credit: Credit {
    every i, lot in month.account(credit).lots {
      if i + life <= month.beans.lots.size { lot.closing == 0 }
    }
  }
}

// An old lot has no beans to roast, so it gets no ground cocoa, and so no butter or powder either.
proof fn uses_no_old_lot(
  month: Month,
  previous: Month,
  period: Period,
  terms: Terms,
  credit: Credit,
) {
  require month.follows(previous, period, terms) and is_cleared(previous, terms.life)
  claim every i, lot in month.account(credit).lots {
    if i + terms.life < month.beans.lots.size { lot.used == 0 }
  }

  prove every i, lot in month.account(:beans).lots {
    if i + terms.life < month.beans.lots.size { lot.used == 0 }
  }

  prove every i, lot in month.account(:ground).lots {
    if i + terms.life < month.beans.lots.size { lot.used == 0 }
  }
}

// The lots from `oldest` on open as they closed, and give no more than they had and got.
proof fn carries_over(account: Account, previous: Account, life: Int, oldest: Int) {
  require account.follows(previous, life) and 0 <= oldest <= previous.lots.size
  claim account.since(oldest).used + account.since(oldest).closing
    <= previous.since(oldest).closing + account.since(oldest).added

  prove every end in oldest..=previous.lots.size {
    account.lots[oldest..end].sum(lot => lot.opening)
      == previous.lots[oldest..end].sum(lot => lot.closing)
  }
}

// Some credit, as the most that it could put in products: cocoa of any kind or ground cocoa alone
// in thousandths of a step, and butter or powder alone in millionths.
spec data Worth { cocoa: Int, ground: Int, butter: Int, powder: Int }

spec fn worth(supply: Supply, yields: Yields) -> Worth {
  Supply { beans, ground, butter, powder } = supply
  roasted = beans.units * yields.ground.units + ground.units * whole
  Worth {
    cocoa: roasted + (butter + powder).units * whole,
    ground: roasted,
    butter: roasted * yields.butter.units + butter.units * whole * whole,
    powder: roasted * yields.powder.units + powder.units * whole * whole,
  }
}

spec fn is_never_negative(value: Worth) -> Bool {
  value.cocoa >= 0 and value.ground >= 0 and value.butter >= 0 and value.powder >= 0
}

// What a month's closing credit is worth, in the lots from `oldest` on.
spec fn held(month: Month, oldest: Int, yields: Yields) -> Worth {
  require 0 <= oldest <= month.beans.lots.size

  (beans, ground) = (month.beans.since(oldest).closing, month.ground.since(oldest).closing)
  (butter, powder) = (month.butter.since(oldest).closing, month.powder.since(oldest).closing)
  worth(Supply { beans, ground, butter, powder }, yields)
}

// What a month's products take from those lots.
spec fn spent(month: Month, oldest: Int) -> Worth {
  require 0 <= oldest <= month.beans.lots.size

  ground = month.ground.since(oldest).used - month.pressed_since(oldest)
  (butter, powder) = (month.butter.since(oldest).used, month.powder.since(oldest).used)
  Worth {
    cocoa: (ground + butter + powder).units * whole,
    ground: ground.units * whole,
    butter: butter.units * whole * whole,
    powder: powder.units * whole * whole,
  }
}

// What a month spends and still holds of those lots is no more than it held before and bought.
proof fn makes_nothing_from_nothing(
  month: Month,
  previous: Month,
  period: Period,
  terms: Terms,
  oldest: Int,
) {
  require month.follows(previous, period, terms) and 0 <= oldest <= previous.beans.lots.size

  spec had = held(previous, oldest, terms.yields)
  spec bought = worth(supply_of([period.bought]), terms.yields)
  spec used = spent(month, oldest)
  spec left = held(month, oldest, terms.yields)
  claim used.cocoa + left.cocoa <= had.cocoa + bought.cocoa
  claim used.ground + left.ground <= had.ground + bought.ground
  claim used.butter + left.butter <= had.butter + bought.butter
  claim used.powder + left.powder <= had.powder + bought.powder

  spec yields = terms.yields
  carries_over(month.account(:beans), previous.account(:beans), terms.life, oldest)
  carries_over(month.account(:ground), previous.account(:ground), terms.life, oldest)
  carries_over(month.account(:butter), previous.account(:butter), terms.life, oldest)
  carries_over(month.account(:powder), previous.account(:powder), terms.life, oldest)
  prove month.keeps_ages(oldest, yields)
  prove month.beans.since(oldest).added <= period.bought.beans
  spec made_butter = month.butter.since(oldest).added - period.bought.cocoa.butter
  spec made_powder = month.powder.since(oldest).added - period.bought.cocoa.powder
  prove made_butter + made_powder <= month.pressed_since(oldest)

  // The ground cocoa that there was or could be, less what there still is, covers what was used.
  spec could_use = (previous.ground.since(oldest).closing + period.bought.cocoa.ground).units
      * whole
    + (previous.beans.since(oldest).closing + period.bought.beans).units * yields.ground.units
  spec unused = month.ground.since(oldest).closing.units * whole
    + month.beans.since(oldest).closing.units * yields.ground.units
  prove month.ground.since(oldest).used.units * whole + unused <= could_use

  spec pressed = month.pressed_since(oldest)
  presses_within(made_butter, pressed, unused, could_use, yields.butter)
  presses_within(made_powder, pressed, unused, could_use, yields.powder)
}

proof fn presses_within(made: Kg, pressed: Kg, unused: Int, could_use: Int, rate: Yield) {
  require made.units == pressed.units * rate.units / whole and pressed >= 0
  require pressed.units * whole + unused <= could_use
  claim made.units * whole * whole + unused * rate.units <= could_use * rate.units
}

// Once the lots before `oldest` have expired, a month's products take all their cocoa from the
// rest.
proof fn spends_all_from(
  months: [Month],
  start: Month,
  opening: [Stock],
  periods: [Period],
  terms: Terms,
  oldest: Int,
  m: Int,
) {
  require is_ledger(months, start, periods, terms) and start.opens_with(opening, terms.life)
  require 0 <= m < months.size and 0 <= oldest <= max(0, opening.size + m - terms.life + 1)
  require months[m].beans.lots.size == opening.size + m + 1
  claim spent(months[m], oldest) == Worth {
    cocoa: cocoa_in(months[m]).units * whole,
    ground: in_sales(months[m].sales).ground.units * whole,
    butter: in_sales(months[m].sales).butter.units * whole * whole,
    powder: in_sales(months[m].sales).powder.units * whole * whole,
  }

  prove every credit: Credit {
    months[m].account(credit).since(oldest).used == months[m].account(credit).total.used
  } by {
    spends_only_living_credit(months, start, opening, periods, terms, m, credit)
    prove months[m].account(credit).lots[..oldest].sum(lot => lot.used) == 0
  }
}

// The plan starts with all the opening credit that's still alive.
proof fn starts_with_living_credit(start: Month, opening: [Stock], terms: Terms, oldest: Int) {
  require start.opens_with(opening, terms.life)
  require 0 <= oldest <= opening.size and oldest > opening.size - terms.life
  claim held(start, oldest, terms.yields) == worth(supply_of(opening[oldest..]), terms.yields)

  prove start.account(:beans).since(oldest).closing == supply_of(opening[oldest..]).beans
  prove start.account(:ground).since(oldest).closing == supply_of(opening[oldest..]).ground
  prove start.account(:butter).since(oldest).closing == supply_of(opening[oldest..]).butter
  prove start.account(:powder).since(oldest).closing == supply_of(opening[oldest..]).powder
}

// One more month's purchase adds its own worth.
proof fn adds_worth(lots: [Stock], oldest: Int, at: Int, yields: Yields) {
  require 0 <= oldest <= at < lots.size

  spec earlier = worth(supply_of(lots[oldest..at]), yields)
  spec more = worth(supply_of([lots[at]]), yields)
  claim worth(supply_of(lots[oldest..at + 1]), yields) == Worth {
    cocoa: earlier.cocoa + more.cocoa,
    ground: earlier.ground + more.ground,
    butter: earlier.butter + more.butter,
    powder: earlier.powder + more.powder,
  }
}

// What's been claimed from month `first` up to `end`, and is still held, is within the credit that
// dates from lot `oldest` on. That's by induction on `end`, which starts before `first`.
proof fn stays_within_purchases(
  months: [Month],
  start: Month,
  opening: [Stock],
  periods: [Period],
  terms: Terms,
  oldest: Int,
  first: Int,
  end: Int,
) {
  require is_ledger(months, start, periods, terms) and start.opens_with(opening, terms.life)
  require 0 <= end <= months.size and first >= 0
  require oldest == max(0, opening.size + first - terms.life + 1) and oldest <= opening.size + end
  require before(months, start, end).beans.lots.size == opening.size + end

  spec run = months[min(first, end)..end]
  spec bought =
    worth(supply_of(by_month(opening, periods)[oldest..opening.size + end]), terms.yields)
  spec left = held(before(months, start, end), oldest, terms.yields)
  claim run.sum(month => cocoa_in(month)).units * whole + left.cocoa <= bought.cocoa
  claim run.sum(month => in_sales(month.sales).ground).units * whole + left.ground <= bought.ground
  claim run.sum(month => in_sales(month.sales).butter).units * whole * whole + left.butter
    <= bought.butter
  claim run.sum(month => in_sales(month.sales).powder).units * whole * whole + left.powder
    <= bought.powder

  if end == 0 {
    starts_with_living_credit(start, opening, terms, oldest)
    prove by_month(opening, periods)[oldest..opening.size] == opening[oldest..]
  } else if oldest < opening.size + end {
    spec m = end - 1
    adds_worth(by_month(opening, periods), oldest, opening.size + m, terms.yields)
    prove by_month(opening, periods)[opening.size + m] == periods[m].bought
    prove before(months, start, m).beans.lots.size == opening.size + m
    stays_within_purchases(months, start, opening, periods, terms, oldest, first, m)
    makes_nothing_from_nothing(months[m], before(months, start, m), periods[m], terms, oldest)
    if m >= first {
      spends_all_from(months, start, opening, periods, terms, oldest, m)
    }
  }
}
