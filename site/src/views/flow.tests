import test_tabs { css }
import ../driver { open_plan, open_sample }
import ../rules/plan { Plan }

with test_tabs

test "the diagram follows the sample's beans to their ends" {
  tab = open_sample()
  expect tab.texts(css(".stage span")) == ["1’900.0", "1’250.0", "490.0"]
  expect tab.texts(css(".outcome")).map(text => text.words().list().join(" ")) == [
    "Ground cocoa in products 510.0",
    "Butter in products 196.0",
    "Powder in products 30.0",
    "Powder stranded 215.0",
    "Lost in pressing 49.0",
    "Shell and moisture 250.0",
    "Beans expired 650.0",
  ]

  // 215 of 1’900 kg, where the whole purchase is 132 pixels thick.
  expect tab.attribute(css("rect.stranded"), "height")?.starts_with("14.93") == true
}

test "with no beans, the diagram says how to begin" {
  expect open_plan(Plan.blank(2027)).has_text(css(".flow-chart"), "Type a purchase in the grid")
}
