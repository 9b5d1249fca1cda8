import test_tabs { css }
import ../driver { open_sample, row, type_in }

with test_tabs

test "each overdrawn sale is listed, beside the beans that would cover them" {
  tab = open_sample()
  type_in(tab, "Drink", 9, "80")
  tab.click("Overdrawn sales 3")
  expect tab.texts(css(".sales td")).chunks(5).map(cells => cells.join(" ")) == [
    "White April 2027 200.0 150.0 50.0",
    "White May 2027 100.0 – 100.0",
    "Drink September 2027 80.0 – 80.0",
  ]
  expect tab.texts(css(".top-ups td")).join(" ")
    == "April 2027 50.0 May 2027 100.0 September 2027 50.0"
}

test "a listed sale leads to its cell, whichever year is on show" {
  tab = open_sample()
  tab.click("2028")
  tab.click("Overdrawn sales 2")
  tab.click("White, May 2027")
  tab.press("delete")
  expect row(tab, "White") == "– 100.0 – 200.0 – – – – – – – – 300.0"
}

test "once the gap is closed, the list says so" {
  tab = open_sample()
  tab.click("Overdrawn sales 2")
  tab.click("Add them to the purchases")
  expect tab.is_visible("No sale overdraws the balance.") and tab.is_visible("Overdrawn sales")
}
