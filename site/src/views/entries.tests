import test_tabs { css, in_row, open_tab }
import ../driver { answers, cell, press_keys, saved_plan }
import ../example { example_plan }

with test_tabs

// The example's answers once July 2027 has 500 kg of beans, and the cell below or beside it 200 kg.
const with_200_below = "352’153.3 kg | October 2027 | 39’985.7 kg | 21’428.7 kg"
const with_200_beside = "352’349.1 kg | October 2027 | 40’008.3 kg | 21’228.7 kg"

test "500, Down and 200 are two weights, and so are 500, Right and 200" {
  tab = open_tab("/")
  key = each("down", "right")
  tab.click(cell("Beans bought", 7))
  press_keys(tab, "500<{key}>200<enter>")
  expect tab.texts(cell("Beans bought", 7)) == ["500.0"]
  second = if key == "down" { cell("Ground cocoa bought", 7) } else { cell("Beans bought", 8) }
  expect tab.texts(second) == ["200.0"]
  expect answers(tab) == if key == "down" { with_200_below } else { with_200_beside }
}

test "Left moves within a cell that was opened first, and Down leaves a refused entry open" {
  tab = open_tab("/")
  tab.click(cell("Beans bought", 7))
  press_keys(tab, "500<enter><up><f2><end><left>2<enter>")
  var expected = example_plan()
  expected.set_purchase(6, 5020)
  expect saved_plan(tab) == expected

  tab.click(cell("Noir 72%", 1))
  press_keys(tab, "9,000<down>")
  expect tab.value(in_row("Noir 72%", css("td:nth-child(2) input"))) == "9,000"
  expect tab.has_text(css(".sheet + *"), "must be kilograms")
  tab.press("escape")
  expect saved_plan(tab) == expected and tab.count(css("td input, .toast")) == 0
}
