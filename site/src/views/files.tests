import csv
import test_tabs { BrowserTab, becomes_true, css, open_tab, wait }
import ../driver { open_sample, row, type_in }
import ../sample { sample_plan }

with test_tabs

fn downloaded(tab: BrowserTab, item: Str) -> Text {
  tab.click("Download")
  tab.click(item)
  (tab.downloads().last() else panic("nothing was downloaded")).text()
}

fn open_file(tab: BrowserTab, text: Str) {
  tab.add_file("plan.json", "application/json", text.bytes)
  tab.type(css("input[type=file]"), "plan.json")
}

fn claimed(tab: BrowserTab) -> List<Text> { tab.texts(css("#claimed .answer")) }

test "a plan is downloaded, replaced and opened again" {
  tab = open_sample()
  saved = downloaded(tab, "The plan, to open again")
  tab.click("New")
  tab.click("A blank plan")
  expect claimed(tab) == ["0 kg"]
  open_file(tab, saved)
  expect becomes_true(5s, () => claimed(tab) == ["1’370 kg"])
  expect row(tab, "Beans bought") == "1’000.0 400.0 – – – – – – – – – 500.0 1’900.0"
}

test "starting over can be undone" {
  tab = open_sample()
  tab.click("New")
  tab.click("The example")
  expect tab.is_visible("Noir 72%")
  tab.click("Undo")
  expect claimed(tab) == ["1’370 kg"]
}

test "a file that breaks a plan's rules is refused" {
  set_time_limit(120s)
  (good, bad) = each((`"butter":40.0`, `"butter":60.0`), ("White", "Dark"), ("1000.0", "-1000.0"))
  tab = open_sample()
  open_file(tab, json.encode(sample_plan()).replace(good, bad))
  expect becomes_true(
    5s,
    () => tab.is_visible("plan.json isn't a plan from this page, so nothing was changed."),
  )
  expect tab.is_disabled("Undo")
}

test "the ledger's CSV has a line for each month and credit" {
  lines = downloaded(open_sample(), "The ledger, as CSV").lines().map(line => Text(line))
  expect lines.size == 1 + 24 * 4
  expect lines[0] == "Month,Credit,Opening kg,Added kg,Used kg,Expired kg,Closing kg"
  expect lines[9] == "2027-03,Beans,1100.0,0.0,300.0,400.0,400.0"
  expect lines[12] == "2027-03,Cocoa powder,60.0,30.0,30.0,60.0,0.0"
}

test "the sales' CSV has each planned sale, and no name runs as a formula" {
  tab = open_sample()
  tab.click("Recipes and yields")
  type_in(tab, "White", 0, "=White")
  rows = csv.rows(downloaded(tab, "The sales, as CSV"), ',')
  expect rows.size == 1 + 9
  expect rows[6] == ["2027-04", "'=White", "200.0", "150.0", "50.0"]
}

test "opening the plan that's already on show promises no Undo" {
  tab = open_sample()
  type_in(tab, "Drink", 1, "1")
  open_file(tab, downloaded(tab, "The plan, to open again"))
  expect becomes_true(2s, () => tab.count(css(".toast")) == 1)
  expect tab.texts(css(".toast")) == ["Opened plan.json. ×"]
}

test "whenever a new plan's toast promises an Undo, that brings back the plan it replaced" {
  set_time_limit(120s)
  tab = open_sample()
  for item in [each("A blank plan", "The example"), each("A blank plan", "The example")] {
    wait(1m)
    replaced = tab.stored(:local, "cocoa-plan")
    tab.click("New")
    tab.click(item)
    if tab.has_text(css(".toast"), "Undo brings back") {
      tab.click("Undo")
      expect tab.stored(:local, "cocoa-plan") == replaced
      tab.click("Redo")
    } else {
      expect tab.stored(:local, "cocoa-plan") == replaced
    }
  }
}

fn is_asking(tab: BrowserTab) -> Bool {
  tab.is_visible(css("dialog h2", text: "Replace this plan?"))
}

fn choose_new(tab: BrowserTab, item: Str) {
  tab.click("New")
  tab.click(item)
}

test "New asks first, and the plan can be kept, or downloaded before it goes" {
  tab = open_sample()
  choose_new(tab, "A blank plan")
  expect is_asking(tab)
  tab.click("Cancel")
  tab.reload()
  expect claimed(tab) == ["1’370 kg"]

  choose_new(tab, "A blank plan")
  tab.click("Download, then replace")
  expect claimed(tab) == ["0 kg"] and row(tab, "Beans bought") == "– – – – – – – – – – – – –"
  open_file(tab, tab.downloads()[0].text())
  expect becomes_true(5s, () => claimed(tab) == ["1’370 kg"])
  expect not is_asking(tab)
}

test "a first visit's plans are replaced unasked, until something is typed in one" {
  tab = open_tab("/")
  tab.click("start a blank plan")
  expect not is_asking(tab) and claimed(tab) == ["0 kg"]
  type_in(tab, "Beans bought", 1, "5")
  choose_new(tab, "The example")
  expect is_asking(tab)
}
