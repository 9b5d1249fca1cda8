import test_tabs { BrowserTab, css, open_tab }
import ../driver {
  answers, cell, entry_field, open_plan, open_sample, open_section, opening_cell, row,
  save_elsewhere, saved_plan, type_in,
}
import ../example { example_plan }
import ../rules/plan { Plan }
import ../sample { sample_plan, sample_with_opening }

with test_tabs

fn choose(tab: BrowserTab, item: Str) {
  tab.click("Add or remove a year")
  tab.click(item)
}

fn years(tab: BrowserTab) -> List<Text> { tab.texts(css(".segmented button")) }

test "an earlier year's purchase opens the plan with credit" {
  tab = open_sample()
  choose(tab, "Add 2026")
  type_in(tab, "Beans bought", 12, "200")
  tab.click("2027")
  expect row(tab, "Dark") == "200.0 – 300.0 250.0 – – – – – – – 100.0 850.0"
  expect row(tab, "Bean credit left") == "1’000.0 1’300.0 400.0 – – – – – – – – 400.0 400.0"
}

test "removing the first year carries its credit on, and leaves the rest in their months" {
  tab = open_sample()
  choose(tab, "Remove 2027")
  expect years(tab) == ["2028"]
  expect row(tab, "May carry the claim") == "150.0 – – – – – – – – – – – 150.0"
  expect row(tab, "Overdrawn") == "– – – – – – – – – – – – –"
  tab.click(cell("Bean credit left", 1))
  expect tab.texts(css(".note span")) == ["250 kg lasts through Feb 2028."]
  tab.click("Add or remove a year")
  expect not tab.is_visible("Remove 2028")
}

test "when the year on show is removed, the one before it shows" {
  tab = open_sample()
  tab.click("2028")
  choose(tab, "Remove 2028")
  expect row(tab, "White") == "– 100.0 – 200.0 100.0 – – – – – – – 400.0"
}

test "an open entry keeps its month when another tab adds the year before" {
  first = open_sample()
  first.click("2027")
  first.double_click(cell("Drink", 1))
  first.type(entry_field, "7")
  choose(open_tab("/"), "Add 2026")
  first.press("enter")
  expect row(first, "Drink") == "7.0 – 120.0 – – – – – – – – – 127.0"
}

test "an open entry doesn't land in another year when another tab removes its own" {
  first = open_sample()
  first.double_click(cell("Drink", 1))
  first.type(entry_field, "7")
  choose(open_tab("/"), "Remove 2027")
  expect first.count(entry_field) == 0
  expect years(first) == ["2028"] and row(first, "Drink") == "– – – – – – – – – – – – –"
}

test "a plan has six years at most" {
  tab = open_sample()
  for year in 2029..=2032 { choose(tab, "Add {year}") }
  expect years(tab) == ["2027", "2028", "2029", "2030", "2031", "2032"]
  tab.click("Add or remove a year")
  expect tab.is_disabled("Add 2033") and tab.is_disabled("Add 2026")
}

test "no year is added before 1900, though the opening balance reaches further back" {
  tab = open_section("Opening balance", plan: Plan.blank(1900))
  expect tab.texts(opening_cell(1, 0)) == ["December 1899"]
  for button in ["Monthly plan", "Add or remove a year"] { tab.click(button) }
  expect tab.is_disabled("Add 1899") and tab.is_enabled("Add 1901")
}

test "no year is added after 2999" {
  tab = open_plan(Plan.blank(2999))
  tab.click("Add or remove a year")
  expect tab.is_disabled("Add 3000") and tab.is_enabled("Add 2998")
}

test "the grid stays on its first year when another tab adds the one before" {
  first = open_sample()
  choose(open_tab("/"), "Add 2026")
  type_in(first, "Drink", 1, "7")
  first.click("2027")
  expect row(first, "Drink") == "7.0 – 120.0 – – – – – – – – – 127.0"
}

fn year_on_show(tab: BrowserTab) -> Text {
  tab.texts(css(".segmented [aria-pressed=true]")).join("")
}

type YearChange = add_before | add_after | remove_first | remove_last

test "whatever another tab does, the year on show changes only if it's removed" {
  set_time_limit(5m)
  tab = open_sample()
  var plan = sample_plan()
  if each(false, true) { tab.click("2028") }

  // Each end is taken away and put back, and the plan grows both ways.
  changes: List<YearChange> = [
    :add_before, :remove_first, :remove_last, :add_after, :add_after, :remove_first, :add_before,
  ]
  for change in changes {
    before = year_on_show(tab)
    match change {
      :add_before => plan.add_year_before()
      :add_after => plan.add_year_after()
      :remove_first => plan = without_first_year(plan)
      :remove_last => plan.remove_last_year()
    }

    save_elsewhere(tab, plan)
    expect years(tab) == plan.years().map(year => "{year}")
    expect year_on_show(tab) == before or not years(tab).has(before)
  }
}

fn ledger_of(tab: BrowserTab, year: Str) -> List<Text> {
  tab.click("Ledger")
  tab.click(year)
  tab.texts(css(".ledger td"))
}

test "adding the year before makes purchases of its opening entries, in one step" {
  tab = open_plan(sample_with_opening())
  ledgers = ledger_of(tab, "2027") + ledger_of(tab, "2028")
  choose(tab, "Add 2026")
  expect tab.texts(css(".toast")) == [
    "Added 2026. Its opening entries are now its purchases: 100 kg of beans, 30 kg of butter and 20 kg of powder. Undo takes it away. ×",
  ]
  expect saved_plan(tab).opening_lots().is_empty()
  expect ledger_of(tab, "2027") + ledger_of(tab, "2028") == ledgers
  expect tab.texts(css("#stranded .answer")) == ["215 kg"]
  tab.click("Undo")
  expect saved_plan(tab) == sample_with_opening() and tab.is_disabled("Undo")
}

test "the example's second year stays covered without its first, which one Undo brings back" {
  tab = open_tab("/")
  ledger = ledger_of(tab, "2028")
  choose(tab, "Remove 2027")
  expect tab.texts(css(".toast")) == [
    "Removed 2027. Its closing credit is now the opening balance: 13’064.1 kg of beans and 3’506.9 kg of powder. Undo brings it back. ×",
  ]
  expect ledger_of(tab, "2028") == ledger
  expect answers(tab) == ["193’150 kg", "None", "25’180.6 kg", "0 kg"]
  tab.click("Undo")
  expect saved_plan(tab) == example_plan() and tab.is_disabled("Undo")
}

test "a year that would carry more than a cell holds isn't removed, and the page says why" {
  var plan = sample_plan()
  plan.set_purchase(11, max_entry, :butter)
  plan.set_sale(2, 11, 100)
  tab = open_plan(plan)
  choose(tab, "Remove 2027")
  expect tab.texts(css(".toast")) == [
    "2027 wasn't removed. It would carry 100’000’012 kg of butter from December 2027, and an opening entry can't be over 100’000’000 kg. ×",
  ]
  expect saved_plan(tab) == plan and tab.is_disabled("Undo")
}

test "a year that has no credit to move says so" {
  tab = open_sample()
  choose(tab, "Add 2026")
  choose(tab, "Remove 2026")
  expect tab.texts(css(".toast")) == [
    "Removed 2026. It closed with no credit, so the opening balance is empty. Undo brings it back. ×",
    "Added 2026. No opening entry was dated in it. Undo takes it away. ×",
  ]
}
