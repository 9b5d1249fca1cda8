import test_tabs { BrowserTab, css, open_tab }
import ../driver {
  answers, cell, downloaded, open_sample, open_section, paste_on, press_keys, row, saved_plan,
  type_in,
}
import ../example { example_plan }
import ../rules/month { Terms }
import ../rules/plan { Plan }
import ../rules/processing { Yields }
import ../rules/sales { Recipe }
import ../sample { sample_with_everything }
import ../wording { read_tenths }

with test_tabs

// One credit's lines in a column, from opening to closing. January is column 1.
fn column(tab: BrowserTab, credit: Str, number: Int) -> List<Text> {
  tab.texts(css("tr:has(.of-{credit}) td:nth-child({number + 1})"))
}

test "the ledger has March as it was worked out by hand" {
  tab = open_section("Ledger")
  expect column(tab, "ground", 0) == [
    "Opening", "+ Bought", "+ From roasting", "− In products", "− Pressed", "− Expired",
    "= Closing",
  ]
  expect column(tab, "beans", 3) == ["1’100.0", "–", "300.0", "400.0", "400.0"]
  expect column(tab, "ground", 3) == ["–", "–", "240.0", "180.0", "60.0", "–", "–"]
  expect column(tab, "butter", 3) == ["–", "–", "24.0", "24.0", "–", "–"]
  expect column(tab, "powder", 3) == ["60.0", "–", "30.0", "30.0", "60.0", "–"]
}

test "a year opens with what the last one closed with" {
  tab = open_section("Ledger")
  expect column(tab, "beans", 13) == ["–", "1’900.0", "1’100.0", "400.0", "400.0"]
  tab.click("2028")
  expect column(tab, "beans", 13) == ["400.0", "–", "150.0", "250.0", "–"]
}

test "every column adds up exactly, as it's shown" {
  set_time_limit(120s)
  tab = open_section("Ledger", plan: each(example_plan(), sample_with_everything()))
  if each(false, true) { tab.click("Whole kilograms") }
  for credit in ["beans", "ground", "butter", "powder"] {
    for number in 1..=13 {
      tenths = column(tab, credit, number)
        .map(text => if text == "–" { 0 } else { read_tenths(text) else panic("not a weight") })
      incoming = if credit == "beans" { 2 } else { 3 }
      expect tenths[..incoming].sum() == tenths[incoming..].sum() and tenths.size >= 5
    }
  }
}

test "butter that's bought closes the gap, and is given apart from what's pressed" {
  tab = open_sample()
  type_in(tab, "Butter bought", 4, "16")
  type_in(tab, "Butter bought", 5, "32")
  expect answers(tab) == ["1’520 kg", "None", "215 kg", "0 kg"]
  tab.click("Ledger")
  expect column(tab, "butter", 4) == ["–", "16.0", "68.0", "84.0", "–", "–"]
  tab.click("Download")
  tab.click("The ledger, as CSV")
  expect tab.downloads()[0].text().lines().has("2027-04,Cocoa butter,0.0,84.0,84.0,0.0,0.0")
}

test "butter in stock is used before any is pressed, though older beans then expire" {
  tab = open_sample()
  type_in(tab, "Butter bought", 4, "48")
  expect answers(tab) == ["1’420 kg", "May 2027", "175 kg", "100 kg"]
  tab.click("Ledger")
  expect column(tab, "butter", 4) == ["–", "48.0", "36.0", "84.0", "–", "–"]
  expect column(tab, "ground", 4) == ["–", "–", "240.0", "150.0", "90.0", "–", "–"]
  expect column(tab, "beans", 4) == ["400.0", "–", "300.0", "100.0", "–"]
  tab.click("Add them to the purchases")
  expect tab.texts(css("#first-overdrawn .answer")) == ["None"]
}

test "butter that's pressed from older beans goes before butter that's bought" {
  tab = open_sample()
  type_in(tab, "Butter bought", 3, "100")
  type_in(tab, "Drink", 3, "400")
  expect answers(tab)[..3] == ["1’750 kg", "May 2027", "70 kg"]
  expect tab.texts(cell("Butter credit left", 3)) == ["100.0"]
  tab.click("Ledger")
  expect column(tab, "butter", 3) == ["–", "100.0", "32.0", "24.0", "8.0", "100.0"]
}

test "ground cocoa that's bought is pressed, kept, and expires in its time" {
  tab = open_sample()
  paste_on(tab, "Dark", 0, ["Ground cocoa bought |  |  |  |  | 200"])
  expect answers(tab) == ["1’470 kg", "April 2027", "255 kg", "50 kg"]
  expect row(tab, "Ground cocoa credit left") == "– – – – 120.0 120.0 – – – – – – –"
  tab.click(cell("Ground cocoa bought", 5))
  expect tab.texts(css(".note span")) == ["This ground cocoa counts until the end of July 2027."]
  tab.click("Ledger")
  expect column(tab, "ground", 5) == ["–", "200.0", "–", "–", "80.0", "–", "120.0"]
  expect column(tab, "ground", 7) == ["120.0", "–", "–", "–", "–", "120.0", "–"]
}

test "all of the ledger shows without scrolling it, and powder has the months above it" {
  tab = open_sample()
  tab.resize(1280, 600)
  tab.click("Ledger")
  expect tab.count(css(".of-powder")) == 6
  (sheet, last) =
    (tab.bounding_box(css(".ledger")), tab.bounding_box(css(".line-closing.of-powder")))
  expect last.y + last.height <= sheet.y + sheet.height
  expect tab.texts(css(".period"))[26..].join(" ")
    == "Jan Feb Mar Apr May Jun Jul Aug Sep Oct Nov Dec 2027"
}

// January roasts 101.2 kg of beans into 80.9 kg of ground cocoa, and presses 20.3 kg of that into
// 8.1 kg of butter and 10.1 kg of powder.
fn plan_with_tenths() -> Plan {
  var plan = Plan.blank(2027)
  plan.terms = Terms { yields: Yields { ground: 80, butter: 40, powder: 50 }, life: 3 }
  plan.add_product("Dark", Recipe { ground: 60, butter: 8 })
  plan.set_purchase(0, 1000, :beans)
  plan.set_sale(0, 0, 101)
  plan
}

fn open_in_whole_kg(plan: Plan) -> BrowserTab {
  tab = open_section("Ledger", plan: plan)
  tab.click("Whole kilograms")
  tab
}

fn ledger_csv(tab: BrowserTab) -> List<Text> {
  downloaded(tab, "The ledger, as CSV").lines().map(line => Text(line))
}

fn copy_beans(tab: BrowserTab, line: Str, number: Int) -> Text {
  tab.click(css("tr:has(.of-beans.line-{line}) td:nth-child({number + 1})"))
  tab.press("ctrl+c")
  (tab.copied() else panic("nothing was copied")).trim()
}

test "the switch gives the ledger in whole kilograms, and nothing else" {
  tab = open_section("Ledger", plan: plan_with_tenths())
  expect column(tab, "beans", 1) == ["–", "1’000.0", "101.2", "–", "898.8"]
  figures = tab.texts(css(".answer, .charts"))
  tab.click("Whole kilograms")
  expect column(tab, "beans", 1) == ["–", "1’000", "101", "–", "899"]
  expect column(tab, "ground", 1) == ["–", "–", "81", "61", "20", "–", "–"]
  expect column(tab, "butter", 1) == ["–", "–", "8", "8", "–", "–"]
  expect column(tab, "powder", 1) == ["–", "–", "10", "–", "–", "10"]
  expect column(tab, "beans", 3) == ["899", "–", "–", "899", "–"]
  expect column(tab, "beans", 13) == ["–", "1’000", "101", "899", "–"]
  expect tab.texts(css(".answer, .charts")) == figures and figures[2] == "10.1 kg"
  tab.click("Monthly plan")
  expect tab.texts(cell("Bean credit left", 1)) == ["898.8"]
}

test "a copy and the ledger's CSV follow the switch, and the other downloads don't" {
  tab = open_in_whole_kg(plan_with_tenths())
  expect ledger_csv(tab)[1] == "2027-01,Beans,0,1000,101,0,899"
  expect copy_beans(tab, "closing", 1) == "899" and copy_beans(tab, "expired", 13) == "899"
  expect copy_beans(tab, "bought", 13) == "1000"
  others = ["The sales, as CSV", "The plan, to open again"]
  files = others.map(item => downloaded(tab, item))
  tab.click("Whole kilograms")
  expect others.map(item => downloaded(tab, item)) == files
  expect ledger_csv(tab)[1] == "2027-01,Beans,0.0,1000.0,101.2,0.0,898.8"
  expect copy_beans(tab, "closing", 1) == "898.8" and copy_beans(tab, "bought", 13) == "1000.0"
}

// Copies what expires of a credit from July to the year's total.
fn copy_expired(tab: BrowserTab, credit: Str) -> List<Text> {
  tab.click(css("tr:has(.of-{credit}.line-expired) td:nth-child(8)"))
  press_keys(tab, "<shift+right>".repeat(6) + "<ctrl+c>")
  copied = tab.copied() else panic("nothing was copied")
  copied.lines()[0].split('\t').list().map(text => Text(text))
}

test "a copy leaves a month of 0 empty, and gives the year's total a decimal unless it's rounded" {
  tab = open_tab("/")
  tab.click("Ledger")
  expect copy_expired(tab, "beans") == ["", "27355", "", "", "", "", "27355.0"]
  expect copy_expired(tab, "butter") == ["", "", "", "", "", "", "0.0"]
  tab.click("Whole kilograms")
  expect copy_expired(tab, "beans") == ["", "27355", "", "", "", "", "27355"]
  expect copy_expired(tab, "butter") == ["", "", "", "", "", "", "0"]
}

test "a half goes up, and a weight that comes to 0 is a dash" {
  var plan = plan_with_tenths()
  plan.set_purchase(5, 12.5, :butter)
  plan.set_purchase(8, 0.3, :powder)
  tab = open_in_whole_kg(plan)
  expect column(tab, "butter", 6) == ["–", "13", "–", "–", "–", "13"]
  expect column(tab, "butter", 8) == ["13", "–", "–", "–", "13", "–"]
  expect column(tab, "powder", 9) == ["–", "–", "–", "–", "–", "–"]
  tab.click("Monthly plan")
  expect ledger_csv(tab).has("2027-09,Cocoa powder,0,0,0,0,0")
  expect tab.texts(cell("Butter bought", 6)) == ["12.5"]
  expect tab.texts(cell("Powder bought", 9)) == ["0.3"]
  expect answers(tab)[2] == "10.4 kg"
}

test "opening credit is rounded in the ledger, and not in the opening balance" {
  var plan = plan_with_tenths()
  expect plan.set_opening(plan.date_of(-1), 20.7, :powder)
  tab = open_in_whole_kg(plan)
  expect column(tab, "powder", 1) == ["21", "–", "10", "–", "–", "31"]
  expect column(tab, "powder", 2) == ["31", "–", "–", "–", "21", "10"]
  tab.click("Opening balance")
  expect tab.texts(css(".opening td:nth-child(5)"))[0] == "20.7"
}

test "the switch stays on through an entry, and isn't a step of Undo" {
  tab = open_in_whole_kg(plan_with_tenths())
  expect tab.is_disabled("Undo") and saved_plan(tab) == plan_with_tenths()
  tab.click("Monthly plan")
  type_in(tab, "Dark", 1, "202")
  tab.click("Ledger")
  expect tab.is_checked("Whole kilograms")
  expect column(tab, "beans", 1) == ["–", "1’000", "202", "–", "798"]
  if each(false, true) { tab.click("Undo") } else { tab.press_in("Whole kilograms", "ctrl+z") }
  expect column(tab, "beans", 1) == ["–", "1’000", "101", "–", "899"]
  expect tab.is_checked("Whole kilograms") and tab.is_disabled("Undo")
}

test "the switch stays on in every year, and is off after a reload" {
  tab = open_in_whole_kg(plan_with_tenths())
  for button in ["Add or remove a year", "Add 2028"] { tab.click(button) }
  for year in ["2028", "2027"] {
    tab.click(css("button", text: year))
    expect tab.is_checked("Whole kilograms")
  }

  expect column(tab, "beans", 1)[4] == "899"
  tab.reload()
  tab.click("Ledger")
  expect not tab.is_checked("Whole kilograms") and column(tab, "beans", 1)[4] == "898.8"
}

test "the switch stays on when the plan is replaced, and is its own tab's" {
  tab = open_in_whole_kg(plan_with_tenths())
  for button in ["New", "The example", "Replace"] { tab.click(button) }
  expect column(tab, "beans", 13) == ["–", "158’000", "117’581", "27’355", "13’064"]
  other = open_tab("/")
  other.click("Ledger")
  expect not other.is_checked("Whole kilograms")
}

test "where the nearest kilograms wouldn't add up, the page and the CSV round the other way" {
  var plan = plan_with_tenths()
  plan.set_recipe(0, Recipe { ground: 80 })
  plan.set_sale(0, 0, 101.5)
  tab = open_in_whole_kg(plan)
  expect column(tab, "beans", 1) == ["–", "1’000", "101", "–", "899"]
  expect ledger_csv(tab)[1] == "2027-01,Beans,0,1000,101,0,899"
  expect tab.has_text(css(".lead"), "so a weight may be rounded the other way.")
  tab.click("Whole kilograms")
  expect column(tab, "beans", 1) == ["–", "1’000.0", "101.5", "–", "898.5"]
}

test "each line of the example's CSV adds up, follows on, and is within 1 kg of the true one" {
  tab = open_in_whole_kg(example_plan())
  rounded = ledger_csv(tab)[1..].map(line => tenths_in(line))
  tab.click("Whole kilograms")
  exact = ledger_csv(tab)[1..].map(line => tenths_in(line))
  expect rounded.size == 96
  for i, line in rounded {
    expect line[0] + line[1] - line[2] - line[3] == line[4]
    if i >= 4 { expect line[0] == rounded[i - 4][4] }
    for j, tenths in line {
      expect tenths % 10 == 0 and (tenths - exact[i][j]).abs() < 10
    }
  }
}

fn tenths_in(line: Str) -> List<Int> {
  line.split(',').list()[2..].map(text => read_tenths(text) else panic("not a weight"))
}
