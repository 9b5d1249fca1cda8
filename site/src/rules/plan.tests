import ../sample { sample_plan, sample_saved_first }

test "a plan's periods have each month's purchase, and an order for each product" {
  var plan = Plan.blank(2027)
  plan.add_product("Dark", Recipe { ground: 60 })
  plan.add_year_after()
  plan.add_product("White", Recipe { butter: 30 })
  plan.set_purchase(13, 500, :beans)
  plan.set_sale(1, 13, 70)
  periods = plan.periods()
  expect periods.size == 24 and periods[13].bought.beans == 500 and periods[12].bought.beans == 0
  expect periods[13].orders.map(order => order.planned) == [0, 70]
  expect "{plan.date_of(13)}" == "2028-02" and plan.years() == [2027, 2028]
}

test "a saved plan reads back, but not if a product lacks a month" {
  var plan = Plan.blank(2027)
  plan.add_product("Dark", Recipe { ground: 60 })
  saved = json.encode(plan)
  expect json.try_decode<Plan>(saved) == plan
  expect json.try_decode<Plan>(saved.replace(`"sales":[0.0,`, `"sales":[`)) is none
}

test "each credit is bought by itself, and is saved" {
  var plan = Plan.blank(2027)
  for i, credit in Credit.all { plan.set_purchase(3, Kg(i + 1), credit) }
  expect plan.periods()[3].bought
    == Stock { beans: 1, cocoa: Cocoa { ground: 2, butter: 3, powder: 4 } }
  expect json.try_decode<Plan>(json.encode(plan)) == plan
}

test "a plan from when only beans could be bought reads as it was, or not at all" {
  expect json.try_decode<Plan>(sample_saved_first) == sample_plan()
  (good, bad) = each((`"purchases":[1000.0,`, `"purchases":[`), ("White", "Dark"))
  expect json.try_decode<Plan>(sample_saved_first.replace(good, bad)) is none
}

test "an opening entry is for one of the 120 months before the plan" {
  var plan = Plan.blank(2027)
  expect not plan.set_opening(YearMonth { year: 2027, month: 1 }, 5, :beans)
  expect not plan.set_opening(YearMonth { year: 2016, month: 12 }, 5, :beans)
  expect plan == Plan.blank(2027) and plan.opening_lots().is_empty()

  expect plan.set_opening(YearMonth { year: 2026, month: 11 }, 5, :butter)
  expect plan.opening_lots() == [Stock { cocoa: Cocoa { butter: 5 } }, Stock {}]
  expect plan.set_opening(YearMonth { year: 2017, month: 1 }, 7, :beans)
  expect plan.opening_lots().size == 120 and "{plan.date_of(-120)}" == "2017-01"
  expect json.try_decode<Plan>(json.encode(plan)) == plan
}

test "the longest life reaches the plan from 119 months before it, and not from 120" {
  var plan = Plan.blank(1900)
  plan.terms.life = 120
  expect plan.set_opening(plan.date_of(-120), 1, :powder)
    and plan.set_opening(plan.date_of(-119), 2, :powder)
  expect plan.start().powder.total.closing == 2
}
