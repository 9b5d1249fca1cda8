import test_tabs { css }
import ../driver { open_sample, paste_on, row, saved_plan }
import ../sample { sample_plan }

test "pasted rows go to the products that they name, in one step" with test_tabs {
  tab = open_sample()
  paste_on(tab, "Dark", 0, ["White | 10 | 20", "Dark | 30 | 40"])
  expect row(tab, "Dark") == "30.0 40.0 300.0 250.0 – – – – – – – 100.0 720.0"
  expect row(tab, "White") == "10.0 20.0 – 200.0 100.0 – – – – – – – 330.0"
  expect tab.texts(css("#claimed dd, #stranded .answer"))
    == ["1’170 kg", "of 1’320 kg of planned sales", "174 kg"]
  tab.click("Undo")
  expect tab.texts(css("#claimed .answer")) == ["1’370 kg"] and tab.is_disabled("Undo")
}

test "a name finds a row above the cursor, and a result's line is skipped" with test_tabs {
  tab = open_sample()
  paste_on(tab, "Drink", 0, [" Drink  | 5", "Overdrawn | 7", "Beans bought | 900"])
  var expected = sample_plan()
  expected.set_sale(2, 0, 5)
  expected.set_purchase(0, 900)
  expect saved_plan(tab) == expected
  expect tab.texts(css("#claimed dd, #stranded .answer"))
    == ["1’375 kg", "of 1’525 kg of planned sales", "213.7 kg"]
}

test "a name that fits no row, or comes twice, refuses the whole paste" with test_tabs {
  name = each("Milk", "Dark")
  tab = open_sample()
  paste_on(tab, "Dark", 0, ["Dark | 1", "{name} | 2"])
  expect saved_plan(tab) == sample_plan() and tab.is_disabled("Undo")
  expect tab.has_text(css(".toast"), "“{name}”")
}
