import test_tabs { css, open_tab }
import ../driver {
  answers, cell, entry_field, grid_table, open_plan, open_sample, paste_on, row, saved_plan,
  type_in,
}
import ../rules/plan { Purchase }
import ../sample { sample_plan }

with test_tabs

test "the grid shows the plan, and what comes of it" {
  tab = open_sample()
  expect row(tab, "Beans bought") == "1’000.0 400.0 – – – – – – – – – 500.0 1’900.0"
  expect row(tab, "White") == "– 100.0 – 200.0 100.0 – – – – – – – 400.0"
  expect row(tab, "May carry the claim") == "200.0 100.0 420.0 400.0 – – – – – – – 100.0 1’220.0"
  expect row(tab, "Overdrawn") == "– – – 50.0 100.0 – – – – – – – 150.0"
  expect row(tab, "Beans to close the gap") == "– – – 50.0 100.0 – – – – – – – 150.0"
  expect row(tab, "Bean credit left") == "800.0 1’100.0 400.0 – – – – – – – – 400.0 400.0"
  expect row(tab, "Powder credit left") == "20.0 60.0 – – – – – – – – – 10.0 10.0"
  expect tab.texts(css("td .overdrawn")) == ["200.0", "100.0"]
}

test "December's credit is there for the next year" {
  tab = open_sample()
  tab.click("2028")
  expect row(tab, "May carry the claim") == "150.0 – – – – – – – – – – – 150.0"
  type_in(tab, "Dark", 2, "300")
  expect row(tab, "Overdrawn") == "– 50.0 – – – – – – – – – – 50.0"
  expect row(tab, "Beans to close the gap") == "– 50.0 – – – – – – – – – – 50.0"
  expect tab.texts(css("td .overdrawn")) == ["300.0"]
  tab.click("2027")
  expect row(tab, "Dark") == "200.0 – 300.0 250.0 – – – – – – – 100.0 850.0"
}

test "a purchase is typed, cleared, and kept after a reload" {
  tab = open_sample()
  type_in(tab, "Beans bought", 4, "1'200,5")
  tab.click(cell("Beans bought", 12))
  tab.press("delete")
  tab.reload()
  expect row(tab, "Beans bought") == "1’000.0 400.0 – 1’200.5 – – – – – – – – 2’600.5"
  expect row(tab, "Overdrawn") == "– – – – – – – – – – – 100.0 100.0"
}

test "a weight that can't be read changes nothing, and says why" {
  set_time_limit(120s)
  tab = open_sample()
  type_in(tab, "Dark", 1, each("-5", "1.25", "lots", "100000000.1"))
  expect tab.has_text(css("main"), "must be kilograms from 0 to 100’000’000")
  tab.press("escape")
  expect row(tab, "Dark") == "200.0 – 300.0 250.0 – – – – – – – 100.0 850.0"
}

test "a result can't be typed over" {
  set_time_limit(120s)
  tab = open_sample()
  tab.double_click(each(cell("Overdrawn", 4), cell("Dark", 13), cell("Dark", 0)))
  expect tab.count(entry_field) == 0
}

test "a block is pasted from a spreadsheet" {
  tab = open_sample()
  tab.click(cell("Dark", 6))
  tab.paste(grid_table, "1,000.0\t2\n3\t4.5")
  expect row(tab, "Dark") == "200.0 – 300.0 250.0 – 1’000.0 2.0 – – – – 100.0 1’852.0"
  expect row(tab, "White") == "– 100.0 – 200.0 100.0 3.0 4.5 – – – – – 407.5"
}

test "two tabs keep each other's entries, even in one row" {
  first = open_sample()
  second = open_tab("/")
  first.double_click(cell("Drink", 1))
  first.type(entry_field, "1")
  type_in(second, "Drink", 2, "2")
  first.press("enter")
  expect row(second, "Drink") == "1.0 2.0 120.0 – – – – – – – – – 123.0"
}

test "a click doesn't move a grid that's partly off the screen" {
  tab = open_sample()
  tab.resize(1280, 860)
  before = tab.bounding_box(cell("Dark", 2))
  tab.click(cell("Dark", 2))
  expect tab.bounding_box(cell("Dark", 2)) == before
}

test "a row whose total is over a cell's limit can still be typed in" {
  tab = open_sample()
  type_in(tab, "Drink", 1, "100000000")
  type_in(tab, "Drink", 1, "5")
  expect row(tab, "Drink") == "5.0 – 120.0 – – – – – – – – – 125.0"
}

test "a spreadsheet's dash is pasted as nothing" {
  tab = open_sample()
  tab.click(cell("Drink", 2))
  tab.paste(grid_table, "7\t - ")
  expect row(tab, "Drink") == "– 7.0 – – – – – – – – – – 7.0"
}

test "a product from a file, whose name has spaces round it, takes entries" {
  var plan = sample_plan()
  expect plan.rename_product(2, " Drink ")
  tab = open_plan(plan)
  type_in(tab, "Drink", 1, "5")
  expect row(tab, "Drink") == "5.0 – 120.0 – – – – – – – – – 125.0"
}

test "a pasted weight with three decimals isn't taken for a thousand times as much" {
  set_time_limit(120s)
  tab = open_sample()
  tab.click(cell("Beans bought", 4))
  tab.paste(grid_table, each("1 200,000", "1'000,500"))
  expect row(tab, "Beans bought") == "1’000.0 400.0 – – – – – – – – – 500.0 1’900.0"
  expect tab.has_text(css("main"), "with one decimal at most")
}

test "250,000 is refused, however it's entered, and the page says how to write it" {
  set_time_limit(120s)
  tab = open_sample()
  match each("typed", "pasted", "named") {
    "typed" => type_in(tab, "Beans bought", 4, "250,000")
    "pasted" => paste_on(tab, "Beans bought", 4, ["250,000"])
    else => paste_on(tab, "Dark", 0, ["Beans bought | 1000 | 400 | 0 | 250,000"])
  }

  expect tab.texts(css("#first-overdrawn .answer")) == ["April 2027"]
  expect saved_plan(tab) == sample_plan() and tab.is_disabled("Undo")
  expect tab.has_text(css("body"), "Write 250,000 as 250 or as 250000.")
}

test "a comma that can mean only one thing is read" {
  tab = open_sample()
  type_in(tab, "Beans bought", 4, "250,5")
  type_in(tab, "Beans bought", 5, "12,000.5")
  type_in(tab, "Beans bought", 6, "1,250,000")
  expect saved_plan(tab).purchases[3..6].map(bought => bought.beans) == [250.5, 12_000.5, 1_250_000]
}

test "powder that's bought covers no butter, is stranded, and is saved and undone" {
  tab = open_sample()
  type_in(tab, "Powder bought", 4, "48")
  expect answers(tab) == ["1’370 kg", "April 2027", "263 kg", "150 kg"]
  expect row(open_tab("/"), "Powder bought") == "– – – 48.0 – – – – – – – – 48.0"
  expect row(tab, "Powder credit left") == "20.0 60.0 – 48.0 48.0 – – – – – – 10.0 10.0"
  tab.click("Undo")
  expect saved_plan(tab) == sample_plan()
}

test "a block of purchases is pasted by position, each to its own credit" {
  tab = open_sample()
  paste_on(tab, "Beans bought", 6, ["1", "2", "3", "4"])
  expect saved_plan(tab).purchases[5] == Purchase { beans: 1, ground: 2, butter: 3, powder: 4 }
  expect tab.texts(css(".plan td:first-child"))[..5]
    == ["Beans bought", "Ground cocoa bought", "Butter bought", "Powder bought", "Dark"]
}
