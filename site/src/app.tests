import json
import test_tabs { css, open_tab }
import ./driver {
  answers, cell, downloaded, example_answers, grid_news, open_plan, open_sample, paste_on,
  press_keys, saved_plan, type_in,
}
import ./rules/amounts { Kg }
import ./rules/month { Credit }
import ./rules/plan { Plan }
import ./rules/sales { Recipe }
import ./sample { sample_plan }

with test_tabs

test "the example in README.md runs as it's shown" {
  tab = open_tab("/")
  expect answers(tab) == example_answers
  tab.click(cell("Beans bought", 10))
  press_keys(tab, "12000<enter>")
  expect answers(tab) == ["369’354.2 kg", "November 2027", "42’012.7 kg", "9’928.7 kg"]
  tab.click("Add them to the purchases")
  expect tab.is_visible("Added 9’928.7 kg of beans, in 1 month.")
  expect tab.texts(cell("Beans bought", 11)) == ["17’928.7"]
  expect answers(tab) == ["386’300 kg", "None", "43’347.4 kg", "0 kg"]
}

test "the grid stays still while the answers above it change" {
  tab = open_sample()
  tab.resize(1280, 1200)
  top = tab.bounding_box(css(".sheet")).y
  type_in(tab, "Beans bought", 4, "5000")
  expect tab.texts(css("#gap .answer")) == ["0 kg"]
  expect tab.bounding_box(css(".sheet")).y == top
}

test "the reason for a refusal is on the screen, though the grid's end isn't" {
  tab = open_tab("/")
  tab.resize(1280, 720)
  type_in(tab, "Beans bought", 1, "lots")
  expect tab.has_text(grid_news, "must be kilograms")
  reason = tab.bounding_box(grid_news)
  expect reason.y + reason.height <= 720.5
}

test "every section fits a phone" {
  tab = open_tab("/")
  tab.resize(360, 740)
  for section in [
    "Opening balance", "Recipes and yields", "Ledger", "Overdrawn sales 9", "Monthly plan",
  ] {
    tab.click(section)
    expect not tab.overflows_horizontally(css("html"))
  }
}

test "random use never panics" {
  set_time_limit(120s)
  open_sample().run_random_steps(120)
}

// Each month needs 4’000 kg of beans. The first buys plenty, and the odd years buy too few.
fn largest_plan() -> Plan {
  var plan = sample_plan()
  while plan.can_add_year_after() { plan.add_year_after() }
  while not plan.products.is_empty() { plan.remove_product(0) }
  while plan.can_add_product() {
    plan.add_product(plan.unused_name(), Recipe { ground: 60, butter: 8 })
  }

  for m in 0..plan.purchases.size {
    bought: Kg = if m == 0 { 900_000 } else if m / 12 % 2 == 1 { 1000 } else { 4000 }
    plan.set_purchase(m, bought, :beans)
    for product in 0..plan.products.size { plan.set_sale(product, m, 100) }
  }

  plan
}

test "the largest plan can be worked on" {
  set_time_limit(120s)
  tab = open_plan(largest_plan())
  expect tab.texts(css("#gap .answer")) == ["100’000 kg"]
  tab.click(cell("Product 2", 1))
  expect tab.has_text(css(".note"), "There's room for 888’000 kg more")
  tab.press("down")
  expect tab.has_text(css(".note"), "Product 3")
  type_in(tab, "Beans bought", 6, "3999")
  expect tab.texts(css("#gap .answer")) == ["100’001 kg"]
  tab.click("Ledger")
}

test "the largest plan takes a whole year by name, and is downloaded before it's replaced" {
  set_time_limit(120s)
  var plan = largest_plan(), lines = List<Text>()
  tab = open_plan(plan)
  for p in reverse 0..plan.products.size {
    lines.push(plan.products[p].name + " | {100_000_000 - p}".repeat(13))
    for m in 0..12 { plan.set_sale(p, m, Kg(100_000_000 - p)) }
  }

  paste_on(tab, "Beans bought", 0, lines.map(line => line[..]))
  expect saved_plan(tab) == plan
  for button in ["New", "The example", "Download, then replace"] { tab.click(button) }
  expect json.try_decode<Plan>(tab.downloads()[0].text()) == plan and tab.is_visible("Noir 72%")
}

test "the largest plan can be worked on with every purchase and opening entry, and lose a year" {
  set_time_limit(120s)
  var plan = largest_plan()
  plan.terms.life = 120
  for credit in Credit.all {
    for m in -120..0 { expect plan.set_opening(plan.date_of(m), 10_000_000, credit) }
    for m in 0..72 { plan.set_purchase(m, 10_000_000, credit) }
  }

  tab = open_plan(plan)
  expect answers(tab) == ["288’000 kg", "None", "1’910’000’000 kg", "0 kg"]
  tab.click(cell("Product 2", 1))
  expect tab.has_text(css(".note"), "There's room for 99’999’900 kg more")
  for button in ["Add or remove a year", "Remove 2027"] { tab.click(button) }
  expect answers(tab) == ["240’000 kg", "None", "1’790’000’000 kg", "0 kg"]
  tab.click("Opening balance")
  expect tab.has_text(css(".opening-total"), "January 2028 opens with 1’190’000’000 kg of beans")
}

test "the largest plan's ledger is given in whole kilograms" {
  set_time_limit(120s)
  var plan = largest_plan()
  plan.terms.life = 120
  for credit in Credit.all {
    for m in -120..0 {
      expect plan.set_opening(plan.date_of(m), 99_999_999.5, credit)
    }

    for m in 0..72 { plan.set_purchase(m, 99_999_999.5, credit) }
  }

  tab = open_plan(plan)
  for button in ["Ledger", "Whole kilograms"] { tab.click(button) }
  expect tab.texts(css("tr:has(.of-beans) td:last-child"))
    == ["11’899’999’941", "1’199’999’994", "–", "1’199’999’994", "11’899’999’941"]
  lines = downloaded(tab, "The ledger, as CSV").lines().map(line => Text(line))
  expect lines.size == 1 + 72 * 4
  expect lines[285] == "2032-12,Beans,11899999941,100000000,0,100000000,11899999941"
}
