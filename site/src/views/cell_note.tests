import test_tabs { BrowserTab, css, open_tab }
import ../driver { cell, open_on_touch_screen, open_sample, row, type_in }

with test_tabs

const exact_room = "This holds for exactly that weight: rounding can make other weights differ."
const no_room = "Another 100 g wouldn't fit. This holds for exactly that weight: rounding can let a larger one through."

fn note_for(tab: BrowserTab, label: Str, column: Int) -> Text {
  tab.click(cell(label, column))
  tab.texts(css(".note span")).join("")
}

test "a purchase is followed to the end of its life" {
  tab = open_sample()
  expect note_for(tab, "Beans bought", 1)
    == "These beans count until the end of March 2027: 600 kg is roasted, 400 kg expires unused."
  expect note_for(tab, "Beans bought", 11)
    == "Beans bought now would count until the end of January 2028."
  tab.click("2028")
  type_in(tab, "Beans bought", 12, "5")
  expect note_for(tab, "Beans bought", 12)
    == "These beans count until the end of February 2029: 5 kg is left over."
  expect tab.texts(css(".note b")) == ["Beans bought, December 2028"]
}

test "a sale says how much of it is covered, and how much more would be" {
  tab = open_sample()
  expect note_for(tab, "Dark", 1)
    == "All 200 kg may carry the claim. There's room for 400 kg more, without cutting any other sale. {exact_room}"
  expect note_for(tab, "Dark", 4) == "All 250 kg may carry the claim. {no_room}"
  expect note_for(tab, "White", 4)
    == "Only 150 kg may carry the claim, and 50 kg would overdraw the balance."
  expect note_for(tab, "White", 5)
    == "None of it may carry the claim, and 100 kg would overdraw the balance."
}

test "the room is that of the cell's own year and product, and can be typed in" {
  tab = open_sample()
  tab.click("2028")

  // December's purchase has 250 kg left, which give 100 kg of powder to add to the 70 kg in stock.
  expect note_for(tab, "Drink", 2)
    == "Nothing is planned. There's room for 680 kg more, without cutting any other sale. {exact_room}"
  type_in(tab, "Drink", 2, "680")
  expect row(tab, "Overdrawn") == "– – – – – – – – – – – – –"
  expect note_for(tab, "Drink", 2) == "All 680 kg may carry the claim. {no_room}"
}

test "the results are explained" {
  tab = open_sample()
  expect note_for(tab, "May carry the claim", 4)
    == "400 kg of 450 kg may carry the claim. That takes roasting 400 kg of beans, and pressing 170 kg of ground cocoa."
  expect note_for(tab, "Overdrawn", 4) == "There's no credit for 50 kg of White."
  expect note_for(tab, "Beans to close the gap", 4) == "Buying 50 kg more covers this month."
  expect note_for(tab, "Beans to close the gap", 5)
    == "Buying 100 kg more covers this month, once the earlier gaps are closed."
  expect note_for(tab, "Bean credit left", 2)
    == "700 kg lasts through Mar 2027, 400 kg lasts through Apr 2027."
  expect note_for(tab, "Powder credit left", 2) == "60 kg lasts through Mar 2027."
}

test "the room is said to hold for exactly its weight, and does" {
  tab = open_tab("/")
  tab.click("Add them to the purchases")
  note = note_for(tab, "Chocolat chaud", 8)
  expect note.contains("37’219.5 kg") and note.contains("holds for exactly that weight")
  type_in(tab, "Chocolat chaud", 8, "38419.5")
  expect tab.texts(css("#first-overdrawn .answer")) == ["None"]

  // 37’000 kg more is less than the room, and yet cuts a sale.
  type_in(tab, "Chocolat chaud", 8, "38200")
  expect tab.texts(css("#first-overdrawn .answer")) == ["October 2027"]
}

test "all of the line about the room shows, on any screen" {
  set_time_limit(120s)

  // A touch screen's Edit button leaves the line less width.
  tab = open_on_touch_screen()
  tab.click("Add them to the purchases")
  for width in [360, 513, 801, 1025] {
    tab.resize(width, 900)
    tab.click(cell("Chocolat chaud", 8))
    (words, line) = (tab.bounding_box(css(".note span")), tab.bounding_box(css(".note")))
    expect (width, words.y + words.height <= line.y + line.height) == (width, true)
  }
}

test "bought cocoa says until when it counts, and so does what's left of it" {
  tab = open_sample()
  expect note_for(tab, "Powder bought", 12)
    == "Cocoa powder bought now would count until the end of February 2028."
  type_in(tab, "Butter bought", 7, "5")
  expect note_for(tab, "Butter bought", 7) == "This butter counts until the end of September 2027."
  expect note_for(tab, "Butter credit left", 8) == "5 kg lasts through Sep 2027."
  expect note_for(tab, "Ground cocoa credit left", 8) == "None is left at the month's end."
}
