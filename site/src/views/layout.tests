// How the grids and tables are laid out, which is mostly the style sheet's doing.
import test_tabs { BrowserTab, css, open_tab, wait }
import ../driver { cell, entry_field, open_plan }
import ../rules/month { Credit, Terms }
import ../rules/plan { Plan }
import ../rules/processing { Yields }
import ../rules/sales { Recipe }

with test_tabs

// Names are left out, since a long one may end in "…".
fn cuts_a_figure(tab: BrowserTab) -> Bool {
  tab.overflows_horizontally(css("td:not(:first-child)"))
}

test "the example's totals show in full, and at 1280 pixels without scrolling" {
  set_time_limit(120s)
  tab = open_tab("/")
  width = each(390, 1024, 1280)
  tab.resize(width, 900)
  expect tab.texts(cell("Beans bought", 13)) == ["158’000.0"]
  expect tab.texts(cell("May carry the claim", 13)) == ["158’513.5"]
  expect not cuts_a_figure(tab) and tab.overflows_horizontally(css(".sheet")) == (width < 1280)
  tab.click("Ledger")
  expect tab.texts(cell("− Roasted", 13)) == ["117’580.9"]
  expect not cuts_a_figure(tab) and tab.overflows_horizontally(css(".sheet")) == (width < 1280)
}

// Every entry of one year is at its limit, and the yields are the worst.
fn plan_with_long_figures() -> Plan {
  var plan = Plan.blank(2027)
  plan.terms = Terms { yields: Yields { ground: 1, butter: 1, powder: 1 }, life: 120 }
  for _ in 0..2 { plan.add_product(plan.unused_name(), Recipe { butter: 100 }) }
  plan.add_product("A name that is much too long for its column", Recipe { butter: 100 })
  for m in 0..12 {
    for product in 0..3 { plan.set_sale(product, m, 100_000_000) }
    for credit in Credit.all {
      plan.set_purchase(m, 100_000_000, credit)
      expect plan.set_opening(plan.date_of(-1 - m), 100_000_000, credit)
    }
  }

  plan
}

test "the longest figures aren't cut short in any section, at any width" {
  set_time_limit(120s)
  tab = open_plan(plan_with_long_figures())
  for section in [
    "Opening balance", "Recipes and yields", "Ledger", "Overdrawn sales", "Monthly plan",
  ] {
    tab.click(css("[role=tab]", showing: section))
    for width in [320, 390, 641, 800, 1024, 1100, 1280, 1920] {
      tab.resize(width, 900)
      expect not cuts_a_figure(tab) and not tab.overflows_horizontally(css("html"))
    }
  }
}

test "a long name doesn't widen the column of names" {
  tab = open_plan(plan_with_long_figures())
  tab.resize(1280, 900)
  expect tab.bounding_box(css("th:first-child")).width == 184.0
}

test "the columns keep still while a cell is typed in, and its field shows the whole figure" {
  tab = open_tab("/")
  tab.resize(each(1024, 1280), 1400)
  before = tab.bounding_boxes(css("th"))
  tab.double_click(cell("Beans bought", 1))
  tab.type(entry_field, "62000.5")
  expect tab.bounding_boxes(css("th")) == before
  expect not tab.overflows_horizontally(entry_field)
}

// Scrolls the grid to its last column. Whatever lay beside the pinned cells would show through.
fn expect_names_to_stay_at_the_edge(tab: BrowserTab) {
  tab.scroll_by(css(".sheet"), 2000.0, 0.0)
  wait(1s)
  (sheet, total) = (tab.bounding_box(css(".sheet")), tab.bounding_box(css("th:last-child")))
  expect tab.bounding_box(css("th:nth-child(2)")).x < sheet.x + 184.0
  expect (total.x + total.width - sheet.x - sheet.width).abs() < 1.0
  for name in tab.bounding_boxes(css("th:first-child, td:first-child:has(span)")) {
    expect name.x == sheet.x
  }
}

test "scrolled sideways, nothing shows left of the names, and the ledger keeps its headings" {
  set_time_limit(120s)
  tab = open_tab("/")
  tab.resize(each(390, 1024), 2600)
  expect_names_to_stay_at_the_edge(tab)
  tab.click("Ledger")
  expect_names_to_stay_at_the_edge(tab)
  headings = css(".table-group td:first-child")
  expect tab.texts(headings) == ["Beans", "Ground cocoa", "Cocoa butter", "Cocoa powder"]
  expect tab.bounding_boxes(headings).all(box => box.x == tab.bounding_box(css(".sheet")).x)
  expect not tab.overflows_horizontally(css(".table-group button span"))
}
