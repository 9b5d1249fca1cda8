import json
import test_tabs { css, open_tab }
import ./driver {
  cell, entry_field, grid_news, open_sample, open_section, paste_on, row, save_elsewhere,
  saved_plan, saved_text, type_in,
}
import ./sample { sample_plan }

with test_tabs

test "entries are undone and redone, by the buttons or the keys" {
  tab = open_sample()
  expect tab.is_disabled("Undo") and tab.is_disabled("Redo")
  type_in(tab, "Drink", 1, "1")
  type_in(tab, "Drink", 2, "2")
  tab.press("ctrl+z")
  expect row(tab, "Drink") == "1.0 – 120.0 – – – – – – – – – 121.0"
  tab.click("Undo")
  tab.press("ctrl+shift+z")
  tab.click("Redo")
  expect row(tab, "Drink") == "1.0 2.0 120.0 – – – – – – – – – 123.0"
}

test "typing the same weight again isn't a step" {
  tab = open_sample()
  type_in(tab, "Drink", 3, "120.0")
  expect tab.is_disabled("Undo")
}

test "Undo can't erase another tab's work" {
  first = open_sample()
  type_in(first, "Drink", 1, "1")
  type_in(open_tab("/"), "Drink", 2, "2")
  expect first.is_disabled("Undo")
}

test "an entry doesn't erase a save that this tab slept through" {
  tab = open_sample()
  var newer = sample_plan()
  newer.set_sale(2, 5, 55)
  save_elsewhere(tab, newer, is_heard: false)
  type_in(tab, "Drink", 1, "1")
  expect row(tab, "Drink") == "– – 120.0 – – 55.0 – – – – – – 175.0"
  type_in(tab, "Drink", 1, "1")
  expect row(tab, "Drink") == "1.0 – 120.0 – – 55.0 – – – – – – 176.0"
}

// Each section, with the buttons there that change the plan.
const changes: List<(Text, List<Text>)> = [
  ("Monthly plan", ["Undo"]),
  ("Monthly plan", ["Redo"]),
  ("Monthly plan", ["Add them to the purchases"]),
  ("Monthly plan", ["New", "A blank plan", "Replace"]),
  ("Monthly plan", ["Add or remove a year", "Add 2026"]),
  ("Monthly plan", ["Add or remove a year", "Add 2029"]),
  ("Monthly plan", ["Add or remove a year", "Remove 2027"]),
  ("Monthly plan", ["Add or remove a year", "Remove 2028"]),
  ("Recipes and yields", ["Add a product"]),
  ("Recipes and yields", ["Move down"]),
  ("Recipes and yields", ["Remove Dark"]),
]

test "no change to an outdated plan is saved, or reported as made" {
  set_time_limit(5m)
  tab = open_sample()
  type_in(tab, "Drink", 1, "1")
  type_in(tab, "Drink", 1, "2")
  tab.click("Undo")
  (heading, buttons) = changes[each(0..changes.size)]
  tab.click(heading)
  tab.click(cell("Dark", 0))

  var newer = sample_plan()
  newer.swap_products(0, 1)
  save_elsewhere(tab, newer, is_heard: false)
  for button in buttons { tab.click(button) }

  expect saved_text(tab) == json.encode(newer)
  expect tab.texts(css(".toast"))
    == ["Another tab had changed the plan, so your change wasn't made. This is the newest plan. ×"]
  expect tab.is_disabled("Undo") and tab.is_disabled("Redo") and tab.count(entry_field) == 0
  expect tab.texts(css(".sheet td:first-child")).first_where(name => name is "Dark" | "White")
    == "White"
}

test "a term that wasn't saved doesn't stay in its field" {
  tab = open_section("Recipes and yields")
  var newer = sample_plan()
  newer.set_sale(2, 5, 55)
  save_elsewhere(tab, newer, is_heard: false)
  tab.type("Credits last for", "4")
  tab.press("enter")
  expect tab.value("Credits last for") == "3"
}

test "no paste into an outdated plan is saved, or reported as made" {
  set_time_limit(120s)
  (heading, column, line) = each(
    ("Monthly plan", 0, "White | 1"),
    ("Monthly plan", 1, "1 | 2"),
    ("Recipes and yields", 1, "1 | 2"),
  )
  tab = open_section(heading)
  var newer = sample_plan()
  newer.swap_products(0, 1)
  save_elsewhere(tab, newer, is_heard: false)
  paste_on(tab, "Dark", column, [line])
  expect saved_plan(tab) == newer and tab.texts(grid_news) == [""]
  expect tab.count(css(".toast")) == 1 and tab.has_text(css(".toast"), "your change wasn't made")
}
