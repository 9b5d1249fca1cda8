import test_tabs { BrowserTab, css, open_tab }
import ../driver {
  entry_field, grid_news, grid_table, open_section, opening_cell, save_elsewhere, saved_plan,
  type_at,
}
import ../sample { sample_plan, sample_with_opening }

with test_tabs

fn opening_row(tab: BrowserTab, months_back: Int) -> Text {
  [0, 1, 2, 3, 4, 5]
    .map(column => tab.texts(opening_cell(months_back, column)).join(""))
    .join(" | ")
}

fn january(tab: BrowserTab, line: Str) -> List<Text> {
  tab.texts(css("tr:has(.line-{line}) td:nth-child(2)"))
}

test "opening entries count from their purchase, and one that has ended is kept and marked" {
  tab = open_section("Opening balance")
  expect tab.texts(css(".opening-total p")) == ["January 2027 opens with no credit."]
  type_at(tab, opening_cell(1, 1), "100")
  type_at(tab, opening_cell(2, 3), "30")
  type_at(tab, opening_cell(3, 4), "20")
  expect [1, 2, 3, 4].map(back => opening_row(tab, back)) == [
    "December 2026 | 100.0 | – | – | – | February 2027",
    "November 2026 | – | – | 30.0 | – | January 2027",
    "October 2026 | – | – | – | 20.0 | December 2026 Expired",
    "September 2026 | – | – | – | – | November 2026",
  ]
  expect tab.texts(css(".opening-total p")) == [
    "January 2027 opens with 100 kg of beans and 30 kg of butter.",
    "Expired before the plan, and not counted: 20 kg of powder.",
  ]

  tab.reload()
  expect saved_plan(tab) == sample_with_opening()
    and tab.texts(css("#stranded .answer")) == ["195 kg"]
  tab.click("Ledger")
  expect january(tab, "opening") == ["100.0", "–", "30.0", "–"] and january(tab, "pressed") == ["–"]
  expect january(tab, "used")[2] == "16.0" and january(tab, "expired")[2] == "14.0"
  expect january(tab, "closing")[0] == "950.0"
}

test "a longer life brings an expired entry back" {
  tab = open_section("Recipes and yields", plan: sample_with_opening())
  tab.type("Credits last for", "4")
  tab.press("enter")
  tab.click("Opening balance")
  expect opening_row(tab, 3) == "October 2026 | – | – | – | 20.0 | January 2027"
  expect tab.texts(css("#stranded .answer")) == ["257.5 kg"]
  tab.click("Ledger")
  expect january(tab, "opening") == ["100.0", "–", "30.0", "20.0"]
}

test "the months are the 120 before the plan, and can't be typed over" {
  tab = open_section("Opening balance")
  tab.double_click(opening_cell(1, 0))
  expect tab.count(entry_field) == 0 and tab.texts(opening_cell(1, 0)) == ["December 2026"]
  tab.press("ctrl+end")
  type_at(tab, opening_cell(120, 2), "7")
  expect opening_row(tab, 120) == "January 2017 | – | 7.0 | – | – | March 2017 Expired"
  expect tab.count(opening_cell(121, 0)) == 0 and saved_plan(tab).opening[0].ground == 7
}

test "an entry is changed, cleared and undone" {
  tab = open_section("Opening balance")
  type_at(tab, opening_cell(1, 2), "5")
  type_at(tab, opening_cell(1, 2), "1’200,5")
  tab.click(opening_cell(1, 2))
  tab.press("delete")
  expect saved_plan(tab) == sample_plan()
  tab.click("Undo")
  expect tab.texts(opening_cell(1, 2)) == ["1’200.5"]
}

test "a weight that a cell would refuse is refused here" {
  set_time_limit(120s)
  typed = each("-5", "250,000", "100000000.1")
  tab = open_section("Opening balance")
  type_at(tab, opening_cell(1, 1), typed)
  expect tab.has_text(grid_news, "must be kilograms from 0 to 100’000’000")
  tab.click("Ledger")
  expect tab.has_text(css(".toast"), "“{typed}” wasn't kept.") and saved_plan(tab) == sample_plan()
}

test "weights are pasted by position, but not with their months" {
  tab = open_section("Opening balance")
  tab.click(opening_cell(1, 0))
  tab.paste(grid_table, "January 2027\t100")
  expect tab.has_text(css(".toast"), "Nothing was pasted.") and saved_plan(tab) == sample_plan()
  tab.click(opening_cell(1, 1))
  tab.paste(grid_table, "100\t\t\t\n\t\t30\t\n\t\t\t20")
  expect saved_plan(tab) == sample_with_opening()
}

test "two tabs keep each other's entries, even in one month" {
  first = open_section("Opening balance")
  first.double_click(opening_cell(1, 1))
  first.type(entry_field, "1")
  second = open_tab("/")
  second.click("Opening balance")
  type_at(second, opening_cell(1, 3), "2")
  first.press("enter")
  expect opening_row(second, 1) == "December 2026 | 1.0 | – | 2.0 | – | February 2027"
}

test "an open entry doesn't land in another month when another tab moves the plan's start" {
  tab = open_section("Opening balance")
  tab.double_click(opening_cell(1, 1))
  tab.type(entry_field, "7")
  var longer = sample_plan()
  longer.add_year_before()
  save_elsewhere(tab, longer)
  expect tab.count(entry_field) == 0 and saved_plan(tab) == longer
  expect tab.texts(opening_cell(1, 0)) == ["December 2025"]
}

test "the example opens its second year with what the first left" {
  tab = open_tab("/")
  for button in ["Add or remove a year", "Remove 2027", "Opening balance"] { tab.click(button) }
  expect opening_row(tab, 1) == "December 2027 | 13’064.1 | – | – | 3’506.9 | May 2028"
}

test "the mark of an expired entry isn't cut off" {
  tab = open_section("Opening balance", plan: sample_with_opening())
  for width in [360, 1280] {
    tab.resize(width, 900)
    (mark, place) = (tab.bounding_box(css(".opening .badge")), tab.bounding_box(opening_cell(3, 5)))
    expect mark.x + mark.width <= place.x + place.width - 8.0
  }
}
