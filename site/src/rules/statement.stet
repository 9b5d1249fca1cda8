// One column of the ledger: what takes a credit from opening to closing, over a month or a year.
import ./account { Movement }
import ./amounts { Kg }
import ./balance { total_over }
import ./month { Credit, Month }
import ./rounding { nearest, round_to_total, stands_for }

pub type Line = opening | bought | made | used | pressed | expired | closing

// Credit is added in two ways, and ground cocoa is used in two, which get a line each.
pub type Statement {
  opening: Kg,
  bought: Kg,
  made: Kg,
  used: Kg,
  pressed: Kg,
  expired: Kg,
  closing: Kg,
}
  claim @opening + @bought + @made - @used - @pressed - @expired == @closing

pub fn Statement.weight_of(self, line: Line) -> Kg {
  match line {
    :opening => @opening
    :bought => @bought
    :made => @made
    :used => @used
    :pressed => @pressed
    :expired => @expired
    :closing => @closing
  }
}

pub fn Statement.over(months: [Month], credit: Credit, in_whole_kg: Bool) -> Statement {
  require months.size >= 1
  claim every line: Line {
    if in_whole_kg {
      stands_for(result.weight_of(line), true_weight(months, credit, line))
    } else {
      result.weight_of(line) == true_weight(months, credit, line)
    }
  }

  // In whole kilograms, opening and closing are the nearest, and so are the rest if those add up.
  claim if in_whole_kg {
    result.opening == nearest(true_weight(months, credit, :opening))
      and result.closing == nearest(true_weight(months, credit, :closing))
  }

  claim if in_whole_kg and nearest_weights_add_up(months, credit) {
    every line: Line {
      result.weight_of(line) == nearest(true_weight(months, credit, line))
    }
  }

  moved = total_over(months, credit)
  bought = months.sum(month => credit.weight_in(month.bought))
  pressed: Kg = if credit is :ground { months.sum(month => month.pressed) } else { 0 }
  spec exact = split(moved, bought, pressed)
  prove every line: Line { exact.weight_of(line) == true_weight(months, credit, line) }
  prove adds_up_at_nearest(exact) == nearest_weights_add_up(months, credit)
  if in_whole_kg { rounded(moved, bought, pressed) } else { split(moved, bought, pressed) }
}

// What the books have for a line.
spec fn true_weight(months: [Month], credit: Credit, line: Line) -> Kg {
  require months.size >= 1

  bought = months.sum(month => credit.weight_in(month.bought))
  pressed: Kg = if credit is :ground { months.sum(month => month.pressed) } else { 0 }
  match line {
    :opening => months[0].account(credit).total.opening
    :bought => bought
    :made => months.sum(month => month.account(credit).total.added) - bought
    :used => months.sum(month => month.account(credit).total.used) - pressed
    :pressed => pressed
    :expired => months.sum(month => month.account(credit).total.expired)
    :closing => months[months.size - 1].account(credit).total.closing
  }
}

spec fn nearest_weights_add_up(months: [Month], credit: Credit) -> Bool {
  require months.size >= 1

  nearest(true_weight(months, credit, :opening))
      + nearest(true_weight(months, credit, :bought))
      + nearest(true_weight(months, credit, :made))
      - nearest(true_weight(months, credit, :used))
      - nearest(true_weight(months, credit, :pressed))
      - nearest(true_weight(months, credit, :expired))
    == nearest(true_weight(months, credit, :closing))
}

// `bought` is part of what's added, and `pressed` is part of what's used.
fn split(moved: Movement, bought: Kg, pressed: Kg) -> Statement {
  Statement {
    opening: moved.opening,
    bought,
    made: moved.added - bought,
    used: moved.used - pressed,
    pressed,
    expired: moved.expired,
    closing: moved.closing,
  }
}

// The same in whole kilograms, which are the nearest wherever those add up. Elsewhere it takes the
// movement as the CSV gives it, and splits that.
fn rounded(moved: Movement, bought: Kg, pressed: Kg) -> Statement {
  spec truth = split(moved, bought, pressed)
  claim every line: Line { stands_for(result.weight_of(line), truth.weight_of(line)) }
  claim result.opening == nearest(moved.opening) and result.closing == nearest(moved.closing)
  claim if adds_up_at_nearest(truth) {
    every line: Line { result.weight_of(line) == nearest(truth.weight_of(line)) }
  } else {
    result == split(moved.in_whole_kg(), result.bought, result.pressed)
  }

  exact = split(moved, bought, pressed)
  if adds_up_at_nearest(exact) {
    return Statement {
      opening: nearest(exact.opening),
      bought: nearest(exact.bought),
      made: nearest(exact.made),
      used: nearest(exact.used),
      pressed: nearest(exact.pressed),
      expired: nearest(exact.expired),
      closing: nearest(exact.closing),
    }
  }

  whole = moved.in_whole_kg()
  added = share_out(whole.added, exact.made, exact.bought)
  used = share_out(whole.used, exact.pressed, exact.used)
  split(whole, added.planned, used.processed)
}

// What's added or used is partly roasting and pressing, and partly the plan's purchases or sales.
data Parts { processed: Kg, planned: Kg }

// Rounds the two parts so that they add up to `total`. Of two that are equally close to going the
// other way, the first does, so the one that the team can check against its own figures is last.
fn share_out(total: Kg, processed: Kg, planned: Kg) -> Parts {
  proved require stands_for(total, processed + planned)

  shown = round_to_total([processed, planned], total)
  Parts { processed: shown[0], planned: shown[1] }
}

fn adds_up_at_nearest(exact: Statement) -> Bool {
  nearest(exact.opening) + nearest(exact.bought) + nearest(exact.made)
    == nearest(exact.used)
      + nearest(exact.pressed)
      + nearest(exact.expired)
      + nearest(exact.closing)
}
