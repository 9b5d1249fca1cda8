// One month of one credit's account. The credit is kept in lots, by the month of its purchase,
// so the last lot is from this month. The opening balance's months come before the plan's own.
import ./amounts { Kg, Weight }
import ./rounding { nearest, round_to_total, stands_for }

// What happened to some credit during a month.
pub type Movement {
  pub readonly opening: Weight,
  pub readonly added: Weight,
  pub readonly used: Weight,
  pub readonly expired: Weight,
  pub readonly closing: Weight,
}
  claim @opening + @added - @used - @expired == @closing

// It still adds up, as every Movement does. The opening and the closing never give way for that, so
// a month still opens with what the last one closed with.
pub fn Movement.in_whole_kg(self) -> Movement {
  claim result.opening == nearest(@opening) and result.closing == nearest(@closing)
  claim stands_for(result.added, @added)
    and stands_for(result.used, @used)
    and stands_for(result.expired, @expired)
  claim if nearest(@opening) + nearest(@added) - nearest(@used) - nearest(@expired)
      == nearest(@closing) {
    result.added == nearest(@added)
      and result.used == nearest(@used)
      and result.expired == nearest(@expired)
  }

  (opening, closing) = (nearest(@opening), nearest(@closing))
  changes = round_to_total([@added, -@used, -@expired], closing - opening)
  Movement { opening, added: changes[0], used: -changes[1], expired: -changes[2], closing }
}

pub type Account { pub readonly lots: List<Movement>, pub readonly total: Movement }
  // The oldest credit goes first: a lot is only touched once every older one is used up.
  claim every newer in 0..@lots.size {
    every older in 0..newer {
      @lots[newer].used == 0 or @lots[older].used == @lots[older].opening + @lots[older].added
    }
  }

  claim @total.opening == @lots.sum(lot => lot.opening)
  claim @total.added == @lots.sum(lot => lot.added)
  claim @total.used == @lots.sum(lot => lot.used)
  claim @total.expired == @lots.sum(lot => lot.expired)
  claim @total.closing == @lots.sum(lot => lot.closing)

// Spends `to_use` from the opening and added lots. The first `ending` lots are past their time at
// the end of the month, so what's left of those expires.
fn settle(opening: [Weight], added: [Weight], to_use: Weight, ending: Int) -> Account {
  proved require opening.size == added.size
  proved require to_use <= opening.sum() + added.sum()
  claim result.lots.size == opening.size
  claim every i, lot in result.lots { lot.opening == opening[i] and lot.added == added[i] }
  claim every i, lot in result.lots {
    if i < ending { lot.closing == 0 } else { lot.expired == 0 }
  }

  claim result.total.opening == opening.sum() and result.total.added == added.sum()
  claim result.total.used == to_use

  var lots = List<Movement>()
  var total = Movement { opening: 0, added: 0, used: 0, expired: 0, closing: 0 }
  for i in 0..opening.size {
    invariant total.used == min(to_use, total.opening + total.added)

    lot = settle_lot(opening[i], added[i], to_use - total.used, i < ending)
    lots.push(lot)
    total = total.plus(lot)
  }

  Account { lots, total }
}

fn settle_lot(opening: Weight, added: Weight, wanted: Weight, is_ending: Bool) -> Movement {
  used = min(opening + added, wanted)
  left = opening + added - used
  expired: Weight = if is_ending { left } else { 0 }
  Movement { opening, added, used, expired, closing: left - expired }
}

fn Movement.plus(self, other: Movement) -> Movement {
  Movement {
    opening: @opening + other.opening,
    added: @added + other.added,
    used: @used + other.used,
    expired: @expired + other.expired,
    closing: @closing + other.closing,
  }
}

// The account of the month before the plan, which closes with what's still alive of these lots.
pub fn Account.before_plan(opening: [Weight], life: Size) -> Account {
  claim result.lots.size == opening.size
  claim every i, lot in result.lots {
    lot.added == 0
      and lot.used == 0
      and lot.closing == if i + life <= opening.size { 0 } else { opening[i] }
  }

  settle(opening, List<Weight>.filled(opening.size, 0), 0, opening.size - life + 1)
}

// What's left of the purchase from `age` months before this account's own month.
pub fn Account.left_of(self, age: Size) -> Weight {
  if age < @lots.size { @lots[@lots.size - 1 - age].closing } else { 0 }
}

pub fn Account.used_lots(self) -> List<Weight> {
  claim result == @lots.map(lot => lot.used) and result.sum() == @total.used
  claim every first in 0..@lots.size { result[first..].sum() == @since(first).used }

  @lots.map(lot => lot.used)
}

pub fn Account.closing_lots(self) -> List<Weight> {
  claim result == @lots.map(lot => lot.closing) and result.sum() == @total.closing

  @lots.map(lot => lot.closing)
}

// The same as a Movement, for sums in claims, which have no upper limit.
pub spec data Totals { opening: Kg, added: Kg, used: Kg, closing: Kg }

// What happened to the credit in the lots from `first` on.
pub spec fn Account.since(self, first: Int) -> Totals {
  require 0 <= first <= @lots.size

  Totals {
    opening: @lots[first..].sum(lot => lot.opening),
    added: @lots[first..].sum(lot => lot.added),
    used: @lots[first..].sum(lot => lot.used),
    closing: @lots[first..].sum(lot => lot.closing),
  }
}

// Whether this account is the next month of `previous`. A credit lasts for `life` months, counting
// the one of its purchase, and expires at the end of the last of them.
pub spec fn Account.follows(self, previous: Account, life: Int) -> Bool {
  @lots.size == previous.lots.size + 1
    and @total.opening == previous.total.closing
    and (every i, lot in @lots {
      lot.opening == if i < previous.lots.size { previous.lots[i].closing } else { 0 }
    })
    and (every i, lot in @lots {
      if i + life <= @lots.size { lot.closing == 0 } else { lot.expired == 0 }
    })
}

pub fn Account.next(self, added: [Weight], to_use: Weight, life: Size) -> Account {
  proved require added.size == @lots.size + 1
  proved require to_use <= @total.closing + added.sum()
  claim result.follows(self, life)
  claim every i, lot in result.lots { lot.added == added[i] }
  claim every first in 0..added.size { result.since(first).added == added[first..].sum() }
  claim result.total.added == added.sum() and result.total.used == to_use

  var opening = @closing_lots()
  opening.push(0)
  settle(opening, added, to_use, added.size - life + 1)
}

// What's left of some lots once `amount` has been taken from the oldest.
pub fn without_oldest(lots: [Weight], amount: Weight) -> List<Weight> {
  proved require amount <= lots.sum()
  claim result.size == lots.size and result.sum() == lots.sum() - amount
  claim every i in 0..lots.size { result[i] <= lots[i] }
  claim every first in 0..lots.size {
    result[first..].sum() == min(lots[first..].sum(), lots.sum() - amount)
  }

  settle(lots, List<Weight>.filled(lots.size, 0), amount, 0).closing_lots()
}

// This movement and the one that follows it, as one.
pub fn Movement.then(self, later: Movement) -> Movement {
  require later.opening == @closing

  Movement {
    opening: @opening,
    added: @added + later.added,
    used: @used + later.used,
    expired: @expired + later.expired,
    closing: later.closing,
  }
}

// What's added to each lot and how much is used fix all the rest of an account.
pub proof fn settles_one_way(a: Account, b: Account, previous: Account, life: Int) {
  require a.follows(previous, life) and b.follows(previous, life) and a.total.used == b.total.used
  require every first in 0..a.lots.size { a.since(first).added == b.since(first).added }
  claim identical(a, b)

  prove every i in 0..a.lots.size { a.lots[i].added == b.lots[i].added } by {
    prove a.since(i).added == a.lots[i].added + a.since(i + 1).added
    prove b.since(i).added == b.lots[i].added + b.since(i + 1).added
  }

  prove every i in 0..a.lots.size { a.lots[i].used == b.lots[i].used } by {
    if a.lots[i].used < b.lots[i].used { uses_less(a, b, i) }
    if b.lots[i].used < a.lots[i].used { uses_less(b, a, i) }
  }

  prove identical(a.lots, b.lots)
}

// Since the oldest goes first, an account that uses less of one lot uses less in all.
proof fn uses_less(a: Account, b: Account, at: Int) {
  require 0 <= at < a.lots.size == b.lots.size and a.lots[at].used < b.lots[at].used
  require every i, lot in a.lots {
    lot.opening == b.lots[i].opening and lot.added == b.lots[i].added
  }

  claim a.total.used < b.total.used
}
