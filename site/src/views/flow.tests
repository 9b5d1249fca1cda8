import test_tabs { css }
import ../driver { open_plan, open_sample }
import ../rules/plan { Plan }

with test_tabs

test "the diagram follows the sample's beans to their ends" {
  tab = open_sample()
  expect tab.texts(css(".stage span")) == ["1’900.0", "1’250.0", "490.0"]
  expect tab.texts(css(".outcome")).map(text => text.words().list().join(" ")) == [
    "Ground cocoa in products 510.0",
    "Butter in products 196.0",
    "Powder in products 30.0",
    "Powder stranded 215.0",
    "Lost in pressing 49.0",
    "Shell and moisture 250.0",
    "Beans expired 650.0",
  ]

  // The first bar is the whole purchase.
  bars = tab.bounding_boxes(css(".ribbons rect"))
  expect bars.map(bar => (bar.height / bars[0].height * 1900.0).round())
    == [1900.0, 1250.0, 510.0, 490.0, 196.0, 30.0, 215.0, 49.0, 250.0, 650.0]
}

test "with no beans, the diagram says how to begin" {
  expect open_plan(Plan.blank(2027)).has_text(css(".flow-chart"), "Type a purchase in the grid")
}
