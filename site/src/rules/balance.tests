import ../sample { sample_plan, sample_with_opening }
import ./plan { max_entry, max_products }
import ./processing { Yields }
import ./sales { Recipe }
import ./years { without_first_year }

test "the sample's figures are as they were worked out by hand" {
  balance = Balance.of(sample_plan())
  expect balance.planned() == 1520 and balance.claimed() == 1370
  expect balance.first_overdrawn() == 3
  expect balance.top_ups[3..5] == [50, 100] and balance.beans_short() == 150
  expect balance.total(:beans).expired == 650
  expect balance.stranded_powder() == 215
}

test "powder that's left at the end is stranded too" {
  var plan = sample_plan()
  plan.set_purchase(23, 100, :beans)
  plan.set_sale(1, 23, 100)
  expect Balance.of(plan).stranded_powder() == 255
}

test "opening credit is spent first, and counts only within its life" {
  var plan = sample_with_opening()
  january = Balance.of(plan).months[0]
  expect Credit.all.map(credit => january.account(credit).total.opening) == [100, 0, 30, 0]
  expect january.pressed == 0 and january.beans.total.closing == 950
  expect january.butter.total.used == 16 and january.butter.total.expired == 14
  expect Balance.of(plan).stranded_powder() == 195
  expect Balance.of(plan).fate_of(0, :beans).added == 1000

  plan.terms.life = 4
  expect Balance.of(plan).months[0].powder.total.opening == 20
  expect Balance.of(plan).stranded_powder() == 257.5
}

test "a blank plan has nothing overdrawn" {
  balance = Balance.of(Plan.blank(2027))
  expect balance.first_overdrawn() is none and balance.beans_short() == 0
}

// Each month's date, claims by product, top-up and closing credit.
fn results(plan: Plan) -> List<Text> {
  balance = Balance.of(plan)
  List.filled_by(balance.months.size, m => {
    month = balance.months[m]
    figures = month.sales.map(sale => sale.claimed)
      + [balance.top_ups[m]]
      + Credit.all.map(credit => month.account(credit).total.closing)
    "{plan.date_of(m)} {figures.map(figure => "{figure}").join(" ")}"
  })
}

test "an empty year at either end changes no month's results" (entries: [(u8, u8, u8, u8); 8]) {
  // The drawn months lie on both sides of the plan's New Year, and of its end and start.
  var plan = sample_plan()
  for i, m in [0, 1, 10, 11, 12, 13, 22, 23] {
    (bought, dark, white, drink) = entries[i]
    plan.set_purchase(m, Kg(bought) * 3, :beans)
    for p, planned in [dark, white, drink] { plan.set_sale(p, m, Kg(planned)) }
  }

  var longer = copy plan
  longer.add_year_before()
  longer.add_year_after()
  expect results(longer)[12..36] == results(plan)

  longer = without_first_year(longer)
  longer.remove_last_year()
  expect longer == plan
}

test "the largest plan at the worst yields doesn't overflow" {
  var plan = Plan.blank(2027)
  plan.terms.yields = Yields { ground: 1, butter: 1, powder: 99 }
  while plan.can_add_year_after() { plan.add_year_after() }
  for p in 0..max_products {
    plan.add_product("Product {p}", Recipe { butter: 100 })
    for m in 0..plan.purchases.size {
      plan.set_purchase(m, max_entry, :beans)
      plan.set_sale(p, m, max_entry)
    }
  }

  expect Balance.of(plan).beans_short() == max_entry * (10_000 * 40 - 1) * 72
}

test "the most of every credit, for the longest life, doesn't overflow" {
  var plan = Plan.blank(2027)
  plan.terms.life = 120
  while plan.can_add_year_after() { plan.add_year_after() }
  plan.add_product("Drink", Recipe { powder: 100 })
  for credit in Credit.all {
    for m in -120..0 { expect plan.set_opening(plan.date_of(m), max_entry, credit) }
    for m in 0..72 { plan.set_purchase(m, max_entry, credit) }
  }

  plan.set_sale(0, 0, max_entry)
  expect Balance.of(plan).stranded_powder() == max_entry * (119 + 72 - 1)
}
