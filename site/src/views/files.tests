import csv
import test_tabs { BrowserTab, becomes_true, css, open_tab, wait }
import ../driver {
  answers, downloaded, open_plan, open_sample, open_saved, open_section, row, save_elsewhere,
  saved_plan, saved_text, type_in,
}
import ../rules/sales { Recipe }
import ../sample { sample_plan, sample_saved_first }

with test_tabs

fn open_file(tab: BrowserTab, text: Str) {
  tab.add_file("plan.json", "application/json", text.bytes)
  tab.type(css("input[type=file]"), "plan.json")
}

fn claimed(tab: BrowserTab) -> List<Text> { tab.texts(css("#claimed .answer")) }

test "a plan is downloaded, replaced and opened again" {
  tab = open_sample()
  saved = downloaded(tab, "The plan, to open again")
  tab.click("New")
  tab.click("A blank plan")
  tab.click("Replace")
  expect claimed(tab) == ["0 kg"]
  open_file(tab, saved)
  expect becomes_true(5s, () => claimed(tab) == ["1’370 kg"])
  expect row(tab, "Beans bought") == "1’000.0 400.0 – – – – – – – – – 500.0 1’900.0"
}

test "starting over can be undone" {
  tab = open_sample()
  tab.click("New")
  tab.click("The example")
  tab.click("Replace")
  expect tab.is_visible("Noir 72%")
  tab.click("Undo")
  expect claimed(tab) == ["1’370 kg"]
}

test "a file that breaks a plan's rules is refused" {
  set_time_limit(120s)
  (good, bad) = each((`"butter":40.0`, `"butter":60.0`), ("White", "Dark"), ("1000.0", "-1000.0"))
  tab = open_sample()
  open_file(tab, json.encode(sample_plan()).replace(good, bad))
  expect becomes_true(
    5s,
    () => tab.is_visible("plan.json isn't a plan from this page, so nothing was changed."),
  )
  expect tab.is_disabled("Undo") and not is_asking(tab)
}

test "the ledger's CSV has a line for each month and credit" {
  lines = downloaded(open_sample(), "The ledger, as CSV").lines().map(line => Text(line))
  expect lines.size == 1 + 24 * 4
  expect lines[0] == "Month,Credit,Opening kg,Added kg,Used kg,Expired kg,Closing kg"
  expect lines[9] == "2027-03,Beans,1100.0,0.0,300.0,400.0,400.0"
  expect lines[12] == "2027-03,Cocoa powder,60.0,30.0,30.0,60.0,0.0"
}

test "the sales' CSV has each planned sale, and no name runs as a formula" {
  tab = open_section("Recipes and yields")
  type_in(tab, "White", 0, "=White")
  rows = csv.rows(downloaded(tab, "The sales, as CSV"), ',')
  expect rows.size == 1 + 9
  expect rows[6] == ["2027-04", "'=White", "200.0", "150.0", "50.0"]
}

test "opening the plan that's already on show promises no Undo" {
  tab = open_sample()
  type_in(tab, "Drink", 1, "1")
  open_file(tab, downloaded(tab, "The plan, to open again"))
  expect becomes_true(2s, () => tab.count(css(".toast")) == 1)
  expect tab.texts(css(".toast")) == ["Opened plan.json. ×"]
}

test "whenever a new plan's toast promises an Undo, that brings back the plan it replaced" {
  set_time_limit(120s)
  tab = open_sample()
  for item in [each("A blank plan", "The example"), each("A blank plan", "The example")] {
    wait(1m)
    replaced = saved_text(tab)
    tab.click("New")
    tab.click(item)
    if is_asking(tab) { tab.click("Replace") }
    if tab.has_text(css(".toast"), "Undo brings back") {
      tab.click("Undo")
      expect saved_text(tab) == replaced
      tab.click("Redo")
    } else {
      expect saved_text(tab) == replaced
    }
  }
}

fn is_asking(tab: BrowserTab) -> Bool {
  tab.is_visible(css("dialog h2", text: "Replace this plan?"))
}

fn choose_new(tab: BrowserTab, item: Str) {
  tab.click("New")
  tab.click(item)
}

test "New asks first, and the plan can be kept, or downloaded before it goes" {
  tab = open_sample()
  choose_new(tab, "A blank plan")
  expect is_asking(tab)
  tab.click("Cancel")
  tab.reload()
  expect claimed(tab) == ["1’370 kg"]

  choose_new(tab, "A blank plan")
  tab.click("Download, then replace")
  expect claimed(tab) == ["0 kg"] and row(tab, "Beans bought") == "– – – – – – – – – – – – –"
  open_file(tab, tab.downloads()[0].text())
  expect becomes_true(5s, () => claimed(tab) == ["1’370 kg"])
  expect not is_asking(tab)
}

test "a first visit's plans are replaced unasked, until something is typed in one" {
  tab = open_tab("/")
  tab.click("start a blank plan")
  expect not is_asking(tab) and claimed(tab) == ["0 kg"]
  type_in(tab, "Beans bought", 1, "5")
  choose_new(tab, "The example")
  expect is_asking(tab)
}

type Way = blank | example | file

// The file holds the sample.
fn replace_by(tab: BrowserTab, way: Way) {
  match way {
    :blank => choose_new(tab, "A blank plan")
    :example => choose_new(tab, "The example")
    :file => open_file(tab, json.encode(sample_plan()))
  }

  wait(1s)
}

fn is_result_of(plan: Plan, way: Way) -> Bool {
  match way {
    :blank => plan == Plan.blank(plan.first_year)
    :example => plan == example_plan()
    :file => plan == sample_plan()
  }
}

// The least work of each kind that the team can put in a plan.
type Work = purchase | butter | opening | sale | product | term | year

fn plan_with(work: Work) -> Plan {
  var plan = if work is :sale { example_plan() } else { Plan.blank(2031) }
  match work {
    :purchase => plan.set_purchase(11, 0.1, :beans)
    :butter => plan.set_purchase(11, 0.1, :butter)
    :opening => expect plan.set_opening(plan.date_of(-120), 0.1, :powder)
    :sale => plan.set_sale(4, 23, 0.1)
    :product => plan.add_product("Dark", Recipe { ground: 60 })
    :term => plan.terms.life = 11
    :year => plan.add_year_after()
  }

  plan
}

test "whatever would replace the team's work waits for their say, and does just what they say" {
  set_time_limit(5m)
  plan = plan_with(Work.all[each(0..Work.all.size)])
  tab = open_plan(plan)
  for way in Way.all {
    for answer in ["escape", "Cancel", "Replace", "Download, then replace"] {
      wait(1m)
      downloads = tab.downloads().size
      replace_by(tab, way)
      expect saved_plan(tab) == plan and is_asking(tab)
      if answer == "escape" { tab.press("escape") } else { tab.click(answer) }

      expect not is_asking(tab)
      expect tab.downloads()[downloads..].map(file => file.text())
        == if answer == "Download, then replace" { [json.encode(plan)] } else { [] }
      if answer is not "escape" | "Cancel" {
        expect is_result_of(saved_plan(tab), way)
        tab.click("Undo")
      }

      expect saved_plan(tab) == plan and tab.is_disabled("Undo")
    }
  }
}

test "nothing is asked if no work would be lost" {
  set_time_limit(5m)
  tab = open_sample()
  replace_by(tab, :file)
  expect not is_asking(tab)
  for untouched in [example_plan(), Plan.blank(2031)] {
    for way in Way.all {
      wait(1m)
      save_elsewhere(tab, untouched)
      replace_by(tab, way)
      expect not is_asking(tab) and is_result_of(saved_plan(tab), way)
    }
  }
}

test "what another tab saves while the question is open isn't replaced unseen" {
  set_time_limit(5m)
  tab = open_sample()
  choose_new(tab, "A blank plan")
  var newer = sample_plan()
  newer.set_sale(2, 5, 55)
  (is_heard, answer) = each((true, ""), (false, "Replace"), (false, "Download, then replace"))
  save_elsewhere(tab, newer, is_heard: is_heard)
  if not is_heard { tab.click(answer) }

  expect saved_plan(tab) == newer and not is_asking(tab)
  expect row(tab, "Drink") == "– – 120.0 – – 55.0 – – – – – – 175.0"
  expect tab.count(css(".toast")) == 1 and tab.has_text(css(".toast"), "This is the newest plan.")
}

test "a plan from when only beans could be bought opens with the same figures" {
  is_in_file = each(false, true)
  tab = if is_in_file { open_tab("/") } else { open_saved(sample_saved_first) }
  if is_in_file { open_file(tab, sample_saved_first) }
  wait(1s)
  expect answers(tab) == ["1’370 kg", "April 2027", "215 kg", "150 kg"]
  type_in(tab, "Drink", 1, "1")
  tab.reload()
  expect row(tab, "Beans bought") == "1’000.0 400.0 – – – – – – – – – 500.0 1’900.0"
  expect row(tab, "Drink") == "1.0 – 120.0 – – – – – – – – – 121.0"
    and tab.count(css(".alert")) == 0
}
