import test_tabs { open_tab }
import ./driver { open_sample, row, type_in }

with test_tabs

test "entries are undone and redone, by the buttons or the keys" {
  tab = open_sample()
  expect tab.is_disabled("Undo") and tab.is_disabled("Redo")
  type_in(tab, "Drink", 1, "1")
  type_in(tab, "Drink", 2, "2")
  tab.press("ctrl+z")
  expect row(tab, "Drink") == "1.0 – 120.0 – – – – – – – – – 121.0"
  tab.click("Undo")
  tab.press("ctrl+shift+z")
  tab.click("Redo")
  expect row(tab, "Drink") == "1.0 2.0 120.0 – – – – – – – – – 123.0"
}

test "typing the same weight again isn't a step" {
  tab = open_sample()
  type_in(tab, "Drink", 3, "120.0")
  expect tab.is_disabled("Undo")
}

test "Undo can't erase another tab's work" {
  first = open_sample()
  type_in(first, "Drink", 1, "1")
  type_in(open_tab("/"), "Drink", 2, "2")
  expect first.is_disabled("Undo")
}
