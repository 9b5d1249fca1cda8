import test_tabs { css, open_tab }
import ./driver { open_sample, type_in }

with test_tabs

test "the grid stays still while the answers above it change" {
  tab = open_sample()
  tab.resize(1280, 1200)
  top = tab.bounding_box(css(".sheet")).y
  type_in(tab, "Beans bought", 4, "5000")
  expect tab.texts(css("#gap .answer")) == ["0 kg"]
  expect tab.bounding_box(css(".sheet")).y == top
}

test "the reason for a refusal is on the screen, though the grid's end isn't" {
  tab = open_tab("/")
  tab.resize(1280, 720)
  type_in(tab, "Beans bought", 1, "lots")
  expect tab.has_text(css(".sheet + *"), "must be kilograms")
  reason = tab.bounding_box(css(".sheet + *"))
  expect reason.y + reason.height <= 720.5
}

test "every section fits a phone" {
  tab = open_tab("/")
  tab.resize(360, 740)
  for section in ["Recipes and yields", "Ledger", "Overdrawn sales 9", "Monthly plan"] {
    tab.click(section)
    expect not tab.overflows_horizontally(css("html"))
  }
}

test "random use never panics" {
  set_time_limit(120s)
  open_sample().run_random_steps(120)
}
