import random
import test_tabs { css }
import ../driver { open_sample, paste_on, row, saved_plan }
import ../rules/amounts { Kg }
import ../sample { sample_plan }

test "pasted rows go to the products that they name, in one step" with test_tabs {
  tab = open_sample()
  paste_on(tab, "Dark", 0, ["White | 10 | 20", "Dark | 30 | 40"])
  expect row(tab, "Dark") == "30.0 40.0 300.0 250.0 – – – – – – – 100.0 720.0"
  expect row(tab, "White") == "10.0 20.0 – 200.0 100.0 – – – – – – – 330.0"
  expect tab.texts(css("#claimed dd, #stranded .answer"))
    == ["1’170 kg", "of 1’320 kg of planned sales", "174 kg"]
  tab.click("Undo")
  expect tab.texts(css("#claimed .answer")) == ["1’370 kg"] and tab.is_disabled("Undo")
}

test "a name finds a row above the cursor, and a result's line is skipped" with test_tabs {
  tab = open_sample()
  paste_on(tab, "Drink", 0, [" Drink  | 5", "Overdrawn | 7", "Beans bought | 900"])
  var expected = sample_plan()
  expected.set_sale(2, 0, 5)
  expected.set_purchase(0, 900)
  expect saved_plan(tab) == expected
  expect tab.texts(css("#claimed dd, #stranded .answer"))
    == ["1’375 kg", "of 1’525 kg of planned sales", "213.7 kg"]
}

test "a name that fits no row, or comes twice, refuses the whole paste" with test_tabs {
  name = each("Milk", "Dark")
  tab = open_sample()
  paste_on(tab, "Dark", 0, ["Dark | 1", "{name} | 2"])
  expect saved_plan(tab) == sample_plan() and tab.is_disabled("Undo")
  expect tab.has_text(css(".toast"), "“{name}”")
}

const typed_rows: List<Text> = ["Beans bought", "Dark", "White", "Drink"]

const result_rows: List<Text> = [
  "May carry the claim",
  "Overdrawn",
  "Beans to close the gap",
  "Bean credit left",
  "Powder credit left",
]

// Each sheet has some of the grid's rows, in any order and of any length up to the year's total. A
// third of them also have a line that mustn't land.
test "a figure that's pasted with a name lands in that row, or nothing changes" with test_tabs {
  set_time_limit(5m)
  year = each(0, 1)
  var rng = random.new(u64(year))
  tab = open_sample()
  tab.click("{2027 + year}")
  for _ in 0..20 {
    var names = typed_rows + result_rows, lines: List<Text> = ["", " | "], expected = sample_plan()
    rng.shuffle(edit names)
    for name in names[..1 + rng.below(names.size)] {
      var line = ["", " ", "\u{a0}"][rng.below(3)] + name + ["", " "][rng.below(2)]
      for column in 0..rng.below(14) {
        kilos = rng.below(4) * rng.below(1000)
        line += if kilos == 0 { " | " } else { " | {kilos}" }
        row = typed_rows.find(name) else continue
        if column == 12 { continue }
        month = year * 12 + column
        if row == 0 {
          expected.set_purchase(month, Kg(kilos))
        } else {
          expected.set_sale(row - 1, month, Kg(kilos))
        }
      }

      lines.push(line)
    }

    faults: List<List<Text>> = [["Milk | 1"], [" | 1"], ["White | 1", "White  | 1"], ["Drink | x"]]
    if rng.below(3) == 0 {
      lines.extend(faults[rng.below(faults.size)])
      expected = sample_plan()
    }

    rng.shuffle(edit lines)
    paste_on(tab, names[rng.below(names.size)], 0, lines.map(line => line[..]))
    expect saved_plan(tab) == expected
    if expected != sample_plan() { tab.click("Undo") }
    expect saved_plan(tab) == sample_plan() and tab.is_disabled("Undo")
  }
}
