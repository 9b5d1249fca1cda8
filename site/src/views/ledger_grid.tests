import test_tabs { BrowserTab, css }
import ../driver { cell, open_plan, open_sample, paste_on, row, type_in }
import ../example { example_plan }
import ../sample { sample_with_everything }
import ../wording { read_tenths }

with test_tabs

// One credit's lines in a column, from opening to closing. January is column 1.
fn column(tab: BrowserTab, credit: Str, number: Int) -> List<Text> {
  tab.texts(css("tr:has(.of-{credit}) td:nth-child({number + 1})"))
}

test "the ledger has March as it was worked out by hand" {
  tab = open_sample()
  tab.click("Ledger")
  expect column(tab, "ground", 0) == [
    "Opening", "+ Bought", "+ From roasting", "− In products", "− Pressed", "− Expired",
    "= Closing",
  ]
  expect column(tab, "beans", 3) == ["1’100.0", "–", "300.0", "400.0", "400.0"]
  expect column(tab, "ground", 3) == ["–", "–", "240.0", "180.0", "60.0", "–", "–"]
  expect column(tab, "butter", 3) == ["–", "–", "24.0", "24.0", "–", "–"]
  expect column(tab, "powder", 3) == ["60.0", "–", "30.0", "30.0", "60.0", "–"]
}

test "a year opens with what the last one closed with" {
  tab = open_sample()
  tab.click("Ledger")
  expect column(tab, "beans", 13) == ["–", "1’900.0", "1’100.0", "400.0", "400.0"]
  tab.click("2028")
  expect column(tab, "beans", 13) == ["400.0", "–", "150.0", "250.0", "–"]
}

test "every column adds up exactly, as it's shown" {
  tab = open_plan(each(example_plan(), sample_with_everything()))
  tab.click("Ledger")
  for credit in ["beans", "ground", "butter", "powder"] {
    for number in 1..=13 {
      tenths = column(tab, credit, number)
        .map(text => if text == "–" { 0 } else { read_tenths(text) else panic("not a weight") })
      incoming = if credit == "beans" { 2 } else { 3 }
      expect tenths[..incoming].sum() == tenths[incoming..].sum() and tenths.size >= 5
    }
  }
}

test "butter that's bought closes the gap, and is given apart from what's pressed" {
  tab = open_sample()
  type_in(tab, "Butter bought", 4, "16")
  type_in(tab, "Butter bought", 5, "32")
  expect tab.texts(css(".answer")) == ["1’520 kg", "None", "215 kg", "0 kg"]
  tab.click("Ledger")
  expect column(tab, "butter", 4) == ["–", "16.0", "68.0", "84.0", "–", "–"]
  tab.click("Download")
  tab.click("The ledger, as CSV")
  expect tab.downloads()[0].text().lines().has("2027-04,Cocoa butter,0.0,84.0,84.0,0.0,0.0")
}

test "butter in stock is used before any is pressed, though older beans then expire" {
  tab = open_sample()
  type_in(tab, "Butter bought", 4, "48")
  expect tab.texts(css(".answer")) == ["1’420 kg", "May 2027", "175 kg", "100 kg"]
  tab.click("Ledger")
  expect column(tab, "butter", 4) == ["–", "48.0", "36.0", "84.0", "–", "–"]
  expect column(tab, "ground", 4) == ["–", "–", "240.0", "150.0", "90.0", "–", "–"]
  expect column(tab, "beans", 4) == ["400.0", "–", "300.0", "100.0", "–"]
  tab.click("Add them to the purchases")
  expect tab.texts(css("#first-overdrawn .answer")) == ["None"]
}

test "butter that's pressed from older beans goes before butter that's bought" {
  tab = open_sample()
  type_in(tab, "Butter bought", 3, "100")
  type_in(tab, "Drink", 3, "400")
  expect tab.texts(css(".answer"))[..3] == ["1’750 kg", "May 2027", "70 kg"]
  expect tab.texts(cell("Butter credit left", 3)) == ["100.0"]
  tab.click("Ledger")
  expect column(tab, "butter", 3) == ["–", "100.0", "32.0", "24.0", "8.0", "100.0"]
}

test "ground cocoa that's bought is pressed, kept, and expires in its time" {
  tab = open_sample()
  paste_on(tab, "Dark", 0, ["Ground cocoa bought |  |  |  |  | 200"])
  expect tab.texts(css(".answer")) == ["1’470 kg", "April 2027", "255 kg", "50 kg"]
  expect row(tab, "Ground cocoa credit left") == "– – – – 120.0 120.0 – – – – – – –"
  tab.click(cell("Ground cocoa bought", 5))
  expect tab.texts(css(".note span")) == ["This ground cocoa counts until the end of July 2027."]
  tab.click("Ledger")
  expect column(tab, "ground", 5) == ["–", "200.0", "–", "–", "80.0", "–", "120.0"]
  expect column(tab, "ground", 7) == ["120.0", "–", "–", "–", "–", "120.0", "–"]
}

test "all of the ledger shows without scrolling it, and powder has the months above it" {
  tab = open_sample()
  tab.resize(1280, 600)
  tab.click("Ledger")
  expect tab.count(css(".of-powder")) == 6
  (sheet, last) =
    (tab.bounding_box(css(".ledger")), tab.bounding_box(css(".line-closing.of-powder")))
  expect last.y + last.height <= sheet.y + sheet.height
  expect tab.texts(css(".period"))[26..].join(" ")
    == "Jan Feb Mar Apr May Jun Jul Aug Sep Oct Nov Dec 2027"
}
