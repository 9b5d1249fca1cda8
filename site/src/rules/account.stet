// One month of one credit's account. The credit is kept in lots, by the month in which its beans
// were bought, so lot 0 is from the plan's first month and the last lot is from this one.
import ./amounts { Weight }

// What happened to some credit during a month.
pub type Movement {
  pub readonly opening: Weight,
  pub readonly added: Weight,
  pub readonly used: Weight,
  pub readonly expired: Weight,
  pub readonly closing: Weight,
}
  claim @opening + @added - @used - @expired == @closing

pub type Account { pub readonly lots: List<Movement>, pub readonly total: Movement }
  // The oldest credit goes first: a lot is only touched once every older one is used up.
  claim every newer in 0..@lots.size {
    every older in 0..newer {
      @lots[newer].used == 0 or @lots[older].used == @lots[older].opening + @lots[older].added
    }
  }

  claim @total.opening == @lots.sum(lot => lot.opening)
  claim @total.added == @lots.sum(lot => lot.added)
  claim @total.used == @lots.sum(lot => lot.used)
  claim @total.expired == @lots.sum(lot => lot.expired)
  claim @total.closing == @lots.sum(lot => lot.closing)

// Spends `to_use` from the opening and added lots. The first `ending` lots are past their time at
// the end of the month, so what's left of those expires.
pub fn settle(opening: [Weight], added: [Weight], to_use: Weight, ending: Int) -> Account {
  proved require opening.size == added.size
  proved require to_use <= opening.sum() + added.sum()
  claim result.lots.size == opening.size
  claim every i, lot in result.lots { lot.opening == opening[i] and lot.added == added[i] }
  claim every i, lot in result.lots {
    if i < ending { lot.closing == 0 } else { lot.expired == 0 }
  }

  claim result.total.opening == opening.sum() and result.total.added == added.sum()
  claim result.total.used == to_use

  var lots = List<Movement>()
  var total = Movement { opening: 0, added: 0, used: 0, expired: 0, closing: 0 }
  for i in 0..opening.size {
    invariant total.used == min(to_use, total.opening + total.added)
    invariant total.opening == opening[..i].sum() and total.added == added[..i].sum()

    lot = settle_lot(opening[i], added[i], to_use - total.used, i < ending)
    lots.push(lot)
    total = total.plus(lot)
  }

  Account { lots, total }
}

fn settle_lot(opening: Weight, added: Weight, wanted: Weight, is_ending: Bool) -> Movement {
  used = min(opening + added, wanted)
  left = opening + added - used
  expired: Weight = if is_ending { left } else { 0 }
  Movement { opening, added, used, expired, closing: left - expired }
}

fn Movement.plus(self, other: Movement) -> Movement {
  Movement {
    opening: @opening + other.opening,
    added: @added + other.added,
    used: @used + other.used,
    expired: @expired + other.expired,
    closing: @closing + other.closing,
  }
}
