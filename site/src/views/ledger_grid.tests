import test_tabs { BrowserTab, css }
import ../driver { open_plan, open_sample }
import ../example { example_plan }
import ../wording { read_tenths }

with test_tabs

// One credit's lines in a column, from opening to closing. January is column 1.
fn column(tab: BrowserTab, credit: Str, number: Int) -> List<Text> {
  tab.texts(css("tr:has(.of-{credit}) td:nth-child({number + 1})"))
}

test "the ledger has March as it was worked out by hand" {
  tab = open_sample()
  tab.click("Ledger")
  expect column(tab, "ground", 0)
    == ["Opening", "+ From roasting", "− In products", "− Pressed", "− Expired", "= Closing"]
  expect column(tab, "beans", 3) == ["1’100.0", "–", "300.0", "400.0", "400.0"]
  expect column(tab, "ground", 3) == ["–", "240.0", "180.0", "60.0", "–", "–"]
  expect column(tab, "butter", 3) == ["–", "24.0", "24.0", "–", "–"]
  expect column(tab, "powder", 3) == ["60.0", "30.0", "30.0", "60.0", "–"]
}

test "a year opens with what the last one closed with" {
  tab = open_sample()
  tab.click("Ledger")
  expect column(tab, "beans", 13) == ["–", "1’900.0", "1’100.0", "400.0", "400.0"]
  tab.click("2028")
  expect column(tab, "beans", 13) == ["400.0", "–", "150.0", "250.0", "–"]
}

test "every column of the example adds up exactly, as it's shown" {
  tab = open_plan(example_plan())
  tab.click("Ledger")
  for credit in ["beans", "ground", "butter", "powder"] {
    for number in 1..=13 {
      tenths = column(tab, credit, number)
        .map(text => if text == "–" { 0 } else { read_tenths(text) else panic("not a weight") })
      expect tenths[..2].sum() == tenths[2..].sum() and tenths.size >= 5
    }
  }
}
