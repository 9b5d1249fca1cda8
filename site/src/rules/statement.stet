// One column of the ledger: what takes a credit from opening to closing, over a month or a year.
import ./account { Movement }
import ./amounts { Kg }
import ./balance { total_over }
import ./month { Credit, Month }
import ./rounding { nearest, round_to_total, stands_for }

pub type Line = opening | bought | made | used | pressed | expired | closing

// Credit is added in two ways, and ground cocoa is used in two, which get a line each.
pub type Statement {
  opening: Kg,
  bought: Kg,
  made: Kg,
  used: Kg,
  pressed: Kg,
  expired: Kg,
  closing: Kg,
}
  claim @opening + @bought + @made - @used - @pressed - @expired == @closing

pub fn Statement.weight_of(self, line: Line) -> Kg {
  match line {
    :opening => @opening
    :bought => @bought
    :made => @made
    :used => @used
    :pressed => @pressed
    :expired => @expired
    :closing => @closing
  }
}

pub fn Statement.over(months: [Month], credit: Credit, in_whole_kg: Bool) -> Statement {
  require months.size >= 1
  claim every line: Line {
    if in_whole_kg {
      stands_for(result.weight_of(line), true_weight(months, credit, line))
    } else {
      result.weight_of(line) == true_weight(months, credit, line)
    }
  }

  moved = total_over(months, credit)
  bought = months.sum(month => credit.weight_in(month.bought))
  pressed: Kg = if credit is :ground { months.sum(month => month.pressed) } else { 0 }
  if in_whole_kg { rounded(moved, bought, pressed) } else { split(moved, bought, pressed) }
}

// What the books have for a line.
spec fn true_weight(months: [Month], credit: Credit, line: Line) -> Kg {
  require months.size >= 1

  bought = months.sum(month => credit.weight_in(month.bought))
  pressed: Kg = if credit is :ground { months.sum(month => month.pressed) } else { 0 }
  match line {
    :opening => months[0].account(credit).total.opening
    :bought => bought
    :made => months.sum(month => month.account(credit).total.added) - bought
    :used => months.sum(month => month.account(credit).total.used) - pressed
    :pressed => pressed
    :expired => months.sum(month => month.account(credit).total.expired)
    :closing => months[months.size - 1].account(credit).total.closing
  }
}

// `bought` is part of what's added, and `pressed` is part of what's used.
fn split(moved: Movement, bought: Kg, pressed: Kg) -> Statement {
  Statement {
    opening: moved.opening,
    bought,
    made: moved.added - bought,
    used: moved.used - pressed,
    pressed,
    expired: moved.expired,
    closing: moved.closing,
  }
}

// The same in whole kilograms, which are the nearest wherever those add up. Elsewhere it takes the
// movement as the CSV gives it, and splits that.
fn rounded(moved: Movement, bought: Kg, pressed: Kg) -> Statement {
  spec truth = split(moved, bought, pressed)
  claim every line: Line { stands_for(result.weight_of(line), truth.weight_of(line)) }
  claim result.opening == nearest(moved.opening) and result.closing == nearest(moved.closing)
  claim if adds_up_at_nearest(truth) {
    every line: Line { result.weight_of(line) == nearest(truth.weight_of(line)) }
  } else {
    result == split(moved.in_whole_kg(), result.bought, result.pressed)
  }

  exact = split(moved, bought, pressed)
  if adds_up_at_nearest(exact) {
    return Statement {
      opening: nearest(exact.opening),
      bought: nearest(exact.bought),
      made: nearest(exact.made),
      used: nearest(exact.used),
      pressed: nearest(exact.pressed),
      expired: nearest(exact.expired),
      closing: nearest(exact.closing),
    }
  }

  whole = moved.in_whole_kg()
  added = round_to_total([exact.made, exact.bought], whole.added)
  used = round_to_total([exact.pressed, exact.used], whole.used)
  split(whole, added[1], used[0])
}

fn adds_up_at_nearest(exact: Statement) -> Bool {
  nearest(exact.opening) + nearest(exact.bought) + nearest(exact.made)
    == nearest(exact.used)
      + nearest(exact.pressed)
      + nearest(exact.expired)
      + nearest(exact.closing)
}
