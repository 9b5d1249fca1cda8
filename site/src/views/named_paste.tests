import random
import test_tabs { css }
import ../driver {
  cell, entry_field, grid_news, grid_table, open_plan, open_sample, paste_on, row, saved_plan,
}
import ../rules/balance { Balance }
import ../rules/month { Credit }
import ../sample { sample_plan }
import ./plan_rows { plan_rows }

test "pasted rows go to the products that they name, in one step" with test_tabs {
  tab = open_sample()
  paste_on(tab, "Dark", 0, ["White | 10 | 20", "Dark | 30 | 40"])
  expect row(tab, "Dark") == "30.0 40.0 300.0 250.0 – – – – – – – 100.0 720.0"
  expect row(tab, "White") == "10.0 20.0 – 200.0 100.0 – – – – – – – 330.0"
  expect tab.texts(css("#claimed dd, #stranded .answer"))
    == ["1’170 kg", "of 1’320 kg of planned sales", "174 kg"]
  tab.click("Undo")
  expect tab.texts(css("#claimed .answer")) == ["1’370 kg"] and tab.is_disabled("Undo")
}

test "a name finds a row above the cursor, and a result's line is skipped" with test_tabs {
  tab = open_sample()
  paste_on(tab, "Drink", 0, [" Drink  | 5", "Overdrawn | 7", "Beans bought | 900"])
  var expected = sample_plan()
  expected.set_sale(2, 0, 5)
  expected.set_purchase(0, 900, :beans)
  expect saved_plan(tab) == expected
  expect tab.texts(css("#claimed dd, #stranded .answer"))
    == ["1’375 kg", "of 1’525 kg of planned sales", "213.7 kg"]
}

test "a name that fits no row, or comes twice, refuses the whole paste" with test_tabs {
  name = each("Milk", "Dark")
  tab = open_sample()
  paste_on(tab, "Dark", 0, ["Dark | 1", "{name} | 2"])
  expect saved_plan(tab) == sample_plan() and tab.is_disabled("Undo")
  expect tab.has_text(css(".toast"), "“{name}”")
}

const typed_rows: List<Text> = [
  "Beans bought",
  "Ground cocoa bought",
  "Butter bought",
  "Powder bought",
  "Dark",
  "White",
  "Drink",
]

const result_rows: List<Text> = [
  "May carry the claim",
  "Overdrawn",
  "Beans to close the gap",
  "Bean credit left",
  "Ground cocoa credit left",
  "Butter credit left",
  "Powder credit left",
]

// Each sheet has some of the grid's rows, in any order and of any length up to the year's total. A
// third of them also have a line that mustn't land.
test "a figure that's pasted with a name lands in that row, or nothing changes" with test_tabs {
  set_time_limit(5m)
  year = each(0, 1)
  var rng = random.new(u64(year))
  tab = open_sample()
  tab.click("{2027 + year}")
  for _ in 0..20 {
    var names = typed_rows + result_rows, lines: List<Text> = ["", " | "], expected = sample_plan()
    rng.shuffle(edit names)
    for name in names[..1 + rng.below(names.size)] {
      var line = ["", " ", "\u{a0}"][rng.below(3)] + name + ["", " "][rng.below(2)]
      for column in 0..rng.below(14) {
        kilos = rng.below(4) * rng.below(1000)
        line += if kilos == 0 { " | " } else { " | {kilos}" }
        row = typed_rows.find(name) else continue
        if column == 12 { continue }
        month = year * 12 + column
        if row < 4 {
          expected.set_purchase(month, Kg(kilos), Credit.all[row])
        } else {
          expected.set_sale(row - 4, month, Kg(kilos))
        }
      }

      lines.push(line)
    }

    faults: List<List<Text>> = [["Milk | 1"], [" | 1"], ["White | 1", "White  | 1"], ["Drink | x"]]
    if rng.below(3) == 0 {
      lines.extend(faults[rng.below(faults.size)])
      expected = sample_plan()
    }

    rng.shuffle(edit lines)
    paste_on(tab, names[rng.below(names.size)], 0, lines.map(line => line[..]))
    expect saved_plan(tab) == expected
    if expected != sample_plan() { tab.click("Undo") }
    expect saved_plan(tab) == sample_plan() and tab.is_disabled("Undo")
  }
}

fn pasted_in(take plan: Plan, line: List<Text>) -> Plan {
  _ = paste_by_name(edit plan, plan_rows(plan, Balance.of(plan), 2027), [line])
  plan
}

test "a name that fits two rows is refused" {
  (twin, name) = each(
    ("Dark\u{a0}", "Dark"),
    ("Beans bought", "Beans bought"),
    ("Butter bought", "Butter bought"),
    ("Overdrawn", "Overdrawn"),
  )
  var plan = sample_plan()
  expect plan.rename_product(1, twin)
  expect pasted_in(plan, [name, "1"]) fails Refusal {
    reason: "More than one row is called “{name}”.",
  }
}

test "a line that's longer than a year and its total is refused" {
  expect pasted_in(sample_plan(), ["Dark"] + List<Text>.filled(14, "1")) fails Refusal {
    reason: "“Dark” runs past the year's total.",
  }
}

test "a weight that can't be read is given with its row and month" {
  expect pasted_in(sample_plan(), ["Dark", "-", each("1.25", "100000000.1")]) fails Refusal {
    reason: "“Dark” in February {Figure.misfit}",
  }
}

test "the whole grid is copied, and pasted into another year" with test_tabs {
  var plan = sample_plan()
  expect plan.rename_product(2, "=Drink \"hot\"")
  tab = open_plan(plan)
  tab.click(cell("White", 3))
  tab.press("ctrl+a")
  tab.press("ctrl+c")
  tab.click("2028")
  tab.paste(grid_table, tab.copied() else panic("nothing was copied"))
  expect tab.texts(css(".toast")) == ["Pasted 7 rows by name. ×"]
  expect saved_plan(tab).purchases[12..] == plan.purchases[..12]
  for p, product in saved_plan(tab).products {
    expect product.sales[12..] == plan.products[p].sales[..12]
  }
}

test "a refused paste isn't shown beside the news of an earlier one" with test_tabs {
  tab = open_sample()
  paste_on(tab, "Dark", 1, ["1 | 2"])
  expect tab.texts(grid_news) == ["Changed 2 cells"]
  paste_on(tab, "Dark", 0, ["Milk | 2"])
  expect tab.texts(grid_news) == [""]
  expect tab.texts(css(".toast")) == ["Nothing was pasted. No row is called “Milk”. ×"]
}

test "a paste into an open entry goes by position, even if the block began on a name"
    with test_tabs {
  tab = open_sample()
  tab.click(cell("Dark", 0))
  tab.press("shift+right")
  tab.press("f2")
  expect tab.count(entry_field) == 1
  tab.paste(entry_field, "White\t10")
  expect saved_plan(tab) == sample_plan() and tab.count(entry_field) == 0
  expect tab.has_text(grid_news, "Nothing was changed. In Dark, Jan: must be kilograms")
}

test "a paste goes by name before any cell has been picked" with test_tabs {
  tab = open_sample()
  tab.paste(grid_table, "White\t10")
  var expected = sample_plan()
  expected.set_sale(1, 0, 10)
  expect saved_plan(tab) == expected
}
