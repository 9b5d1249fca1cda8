import test_tabs { BrowserTab, css }
import ../driver { open_plan, open_sample }
import ../rules/plan { Plan }
import ../sample { sample_plan }

with test_tabs

fn outcomes(tab: BrowserTab) -> List<Text> {
  tab.texts(css(".outcome")).map(text => text.words().list().join(" "))
}

test "the diagram follows the sample's beans to their ends" {
  tab = open_sample()
  expect tab.texts(css(".stage span")) == ["1’900.0", "1’250.0", "490.0"]
  expect outcomes(tab) == [
    "Ground cocoa in products 510.0",
    "Butter in products 196.0",
    "Powder in products 30.0",
    "Powder stranded 215.0",
    "Lost in pressing 49.0",
    "Shell and moisture 250.0",
    "Beans expired 650.0",
  ]

  // The first bar is the whole purchase.
  bars = tab.bounding_boxes(css(".ribbons rect"))
  expect bars.map(bar => (bar.height / bars[0].height * 1900.0).round())
    == [1900.0, 1250.0, 510.0, 490.0, 196.0, 30.0, 215.0, 49.0, 250.0, 650.0]
}

test "with no beans, the diagram says how to begin" {
  expect open_plan(Plan.blank(2027)).has_text(css(".flow-chart"), "Type a purchase in the grid")
}

test "pressing for powder leaves butter unused" {
  var plan = sample_plan()
  plan.set_purchase(23, 70)
  plan.set_sale(2, 23, 80)
  tab = open_plan(plan)
  expect outcomes(tab).has("Butter unused 16.0") and outcomes(tab).has("Beans left over 20.0")
}

test "a ribbon is as thick where it leaves as where it arrives" {
  band = Band {
    label: "Shell",
    matter: :lost,
    weight: 1,
    is_end: true,
    depth: 2,
    from_top: 50.0,
    top: 80.0,
    thickness: 7.0,
  }

  expect outline(band) == "M100 50 C150 50 150 80 200 80 H300 V87 H200 C150 87 150 57 100 57 Z"
}
