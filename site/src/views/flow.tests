import test_tabs { BrowserTab, css }
import ../driver { open_plan, open_sample, save_elsewhere }
import ../example { example_plan }
import ../rules/plan { Plan, max_entry }
import ../sample { sample_plan, sample_with_everything }

with test_tabs

fn labels(tab: BrowserTab, selector: Str) -> List<Text> {
  tab.texts(css(selector)).map(text => text.words().list().join(" "))
}

fn outcomes(tab: BrowserTab) -> List<Text> { labels(tab, ".outcome") }

test "the diagram follows the sample's beans to their ends" {
  tab = open_sample()
  expect labels(tab, ".source, .stage")
    == ["Beans 1’900.0 bought", "Roasted 1’250.0", "Pressed 490.0"]
  expect outcomes(tab) == [
    "Ground cocoa in products 510.0",
    "Butter in products 196.0",
    "Powder in products 30.0",
    "Powder stranded 215.0",
    "Lost in pressing 49.0",
    "Shell and moisture 250.0",
    "Beans expired 650.0",
  ]

  // The second bar is the whole purchase.
  bars = tab.bounding_boxes(css(".ribbons rect"))
  expect bars.map(bar => (bar.height / bars[1].height * 1900.0).round())
    == [510.0, 1900.0, 1250.0, 490.0, 196.0, 30.0, 215.0, 49.0, 250.0, 650.0]
}

test "with no beans, the diagram says how to begin" {
  expect open_plan(Plan.blank(2027)).has_text(css(".flow-chart"), "Type a purchase in the grid")
}

test "pressing for powder leaves butter unused" {
  var plan = sample_plan()
  plan.set_purchase(23, 70, :beans)
  plan.set_sale(2, 23, 80)
  tab = open_plan(plan)
  expect outcomes(tab).has("Butter unused 16.0") and outcomes(tab).has("Beans left over 20.0")
}

test "a ribbon is as thick where it leaves as where it arrives" {
  ribbon = Ribbon { matter: :lost, first: 1, tops: [50.0, 80.0, 90.0], thickness: 7.0 }
  expect outline(ribbon)
    == "M100 50 C150 50 150 80 200 80 C250 80 250 90 300 90 v7 C250 97 250 87 200 87 C150 87 150 57 100 57 Z"
}

// January roasts 137.5 kg and presses nothing, and May presses 80 kg of the ground cocoa that it
// buys. The other months are the sample's. 2’362 kg come in, and as many go out.
test "the diagram takes in opening and bought credit" {
  tab = open_plan(sample_with_everything())
  expect labels(tab, ".source, .stage") == [
    "Beans 100.0 opening 1’970.0 bought",
    "Ground cocoa 10.0 opening 200.0 bought",
    "Butter 30.0 opening 40.0 bought",
    "Powder 5.0 opening 7.0 bought",
    "Roasted 1’187.5",
    "Pressed 530.0",
  ]
  expect outcomes(tab) == [
    "Ground cocoa in products 510.0",
    "Butter in products 228.0",
    "Butter unused 54.0",
    "Powder in products 30.0",
    "Powder stranded 247.0",
    "Lost in pressing 53.0",
    "Ground cocoa unused 120.0",
    "Shell and moisture 237.5",
    "Beans expired 812.5",
    "Beans left over 70.0",
  ]
}

test "cocoa that's bought without any beans is drawn too" {
  var plan = Plan.blank(2027)
  plan.set_purchase(0, 5, :powder)
  expect labels(open_plan(plan), ".diagram p") == ["Powder 5.0 bought", "Powder stranded 5.0"]
}

test "no label covers a stream or another label, and the diagram keeps its height" {
  set_time_limit(120s)
  var huge = sample_with_everything()
  for credit in Credit.all { huge.set_purchase(18, max_entry, credit) }
  tab = open_plan(Plan.blank(2027))
  tab.resize(each(360, 700, 1040, 1280), 900)
  empty_height = tab.bounding_box(css(".diagram")).height
  for plan in [example_plan(), sample_with_everything(), huge] {
    save_elsewhere(tab, plan)
    expect tab.bounding_box(css(".diagram")).height == empty_height
    expect not tab.overflows_horizontally(css(".flow-chart"))
    boxes = tab.bounding_boxes(css(".ribbons, .diagram p"))
    for i, a in boxes {
      for b in boxes[..i] {
        is_beside = a.x >= b.x + b.width or b.x >= a.x + a.width
        expect is_beside or a.y >= b.y + b.height or b.y >= a.y + a.height
      }
    }
  }
}
