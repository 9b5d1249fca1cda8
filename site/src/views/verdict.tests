import test_tabs { css }
import ../driver { answers, open_plan, open_sample, row, type_in }
import ../rules/plan { Plan }

with test_tabs

test "the answers are those of the sample" {
  tab = open_sample()
  expect tab.texts(css("#claimed dd")) == ["1’370 kg", "of 1’520 kg of planned sales"]
  expect tab.texts(css("#first-overdrawn dd")) == ["April 2027", "2 of 24 months overdrawn"]
  expect tab.texts(css("#stranded dd")) == ["215 kg", "215 kg expires, 0 kg is left over"]
  expect tab.texts(css("#gap .answer")) == ["150 kg"]
}

test "the gap is counted in beans, and not in chocolate" {
  tab = open_sample()

  // 80 kg of Drink take 20 kg of powder, from 40 kg of ground cocoa, from 50 kg of beans.
  type_in(tab, "Drink", 9, "80")
  expect answers(tab) == ["1’370 kg", "April 2027", "215 kg", "200 kg"]
  expect row(tab, "Beans to close the gap") == "– – – 50.0 100.0 – – – 50.0 – – – 200.0"
  expect row(tab, "Overdrawn") == "– – – 50.0 100.0 – – – 80.0 – – – 230.0"
}

test "closing the gap covers every sale, and is undone in one step" {
  tab = open_sample()
  tab.click("Add them to the purchases")
  expect row(tab, "Beans bought") == "1’000.0 400.0 – 50.0 100.0 – – – – – – 500.0 2’050.0"
  expect answers(tab) == ["1’520 kg", "None", "275 kg", "0 kg"]
  expect tab.is_visible("Added 150 kg of beans, in 2 months.")
  tab.click("Undo")
  expect answers(tab) == ["1’370 kg", "April 2027", "215 kg", "150 kg"]
}

test "a gap that's too large for a cell changes nothing" {
  tab = open_sample()
  type_in(tab, "Dark", 7, "100000000")
  type_in(tab, "White", 7, "1")
  tab.click("Add them to the purchases")
  expect tab.is_visible("That would be more than a month's purchase can hold.")
  expect row(tab, "Beans bought") == "1’000.0 400.0 – – – – – – – – – 500.0 1’900.0"
}

test "a blank plan has answers too" {
  tab = open_plan(Plan.blank(2030))
  expect answers(tab) == ["0 kg", "None", "0 kg", "0 kg"]
  expect tab.is_visible("No sales are planned yet.")
}

test "powder that outlasts the plan is stranded too" {
  tab = open_sample()
  tab.click("2028")
  type_in(tab, "Beans bought", 12, "100")
  type_in(tab, "White", 12, "100")
  expect tab.texts(css("#stranded dd")) == ["255 kg", "215 kg expires, 40 kg is left over"]
}
