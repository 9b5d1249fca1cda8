import ../example { example_plan }
import ../sample { sample_plan, sample_with_opening }
import ./amounts { Kg }
import ./processing { Yields }

// All that the ledger and the sales show of some months, with each lot that has anything left.
fn figures(months: [Month]) -> List<Text> {
  months.map(month => {
    var weights = month.sales.map(sale => sale.claimed) + [month.pressed]
    for credit in Credit.all {
      account = month.account(credit)
      total = account.total
      weights.extend([total.opening, total.added, total.used, total.expired, total.closing])
      weights.push(credit.weight_in(month.bought))
      for age in 0..16 { weights.push(account.left_of(age)) }
    }

    weights.map(weight => "{weight}").join(" ")
  })
}

test "the example's second year opens with what the first left, and is as it was" {
  shorter = without_first_year(example_plan())
  expect shorter.opening[119] == Purchase { beans: 13_064.1, powder: 3506.9 }
  expect shorter.opening_lots().size == 1
  after = Balance.of(shorter)
  expect figures(after.months) == figures(Balance.of(example_plan()).months[12..])
  expect after.claimed() == 193_150 and after.stranded_powder() == 25_180.6
}

test "the year before takes its opening entries as purchases, and older ones stay" {
  var plan = sample_with_opening()
  expect plan.set_opening(plan.date_of(-12), 1, :ground)
    and plan.set_opening(plan.date_of(-13), 2, :ground)
  plan.add_year_before()
  expect plan.purchases[9..12]
    == [Purchase { powder: 20 }, Purchase { butter: 30 }, Purchase { beans: 100 }]
  expect plan.purchases[0] == Purchase { ground: 1 } and plan.opening[119] == Purchase { ground: 2 }
  expect plan.opening_lots().size == 1
}

test "an opening entry can be carried at a cell's limit, and not past it" {
  var plan = sample_plan()
  plan.set_purchase(11, max_entry, :butter)
  expect without_first_year(plan).opening[119].butter == max_entry - 8
  plan.set_sale(0, 11, 0)
  expect without_first_year(plan).opening[119].butter == max_entry
  plan.set_sale(2, 11, 0.8)
  expect without_first_year(plan) fails Excess { credit: :butter, weight: 100_000_000.1, .. }
}

type Few = Int where 0 <= it <= 15
data Draw { month: u8, credit: Credit, weight: u16 }

// The drawn months run from 15 before the plan to its end, and lives from 1 month to 46.
fn drawn_plan(bought: [Draw], sold: [(u8, u8)], life: Few) -> Plan {
  var plan = sample_plan()
  plan.terms.yields = Yields { ground: 82, butter: 46, powder: 53 }
  plan.terms.life = if life < 12 { life + 1 } else { life * 3 + 1 }
  for draw in bought {
    (month, weight) = (Int(draw.month) % 39 - 15, Kg.units(draw.weight % 9000))
    if month < 0 {
      expect plan.set_opening(plan.date_of(month), weight, draw.credit)
    } else {
      plan.set_purchase(month, weight, draw.credit)
    }
  }

  for (place, planned) in sold { plan.set_sale(place % 3, place / 3 % 24, Kg(planned)) }
  plan
}

test "moving the plan's start changes nothing in the other months, but for an overdrawn year's gap" (
  bought: [Draw; 24],
  sold: [(u8, u8); 12],
  life: Few,
) {
  plan = drawn_plan(bought, sold, life)
  was = Balance.of(plan)

  shorter = Balance.of(without_first_year(plan))
  expect figures(shorter.months) == figures(was.months[12..])
  expect shorter.top_ups == was.top_ups[12..] or was.months[..12].any(month => month.is_overdrawn())

  longer = Balance.of(with_year_before(plan))
  expect figures(longer.months[12..]) == figures(was.months)
  expect longer.top_ups[12..] == was.top_ups and longer.beans_short() == was.beans_short()
}
