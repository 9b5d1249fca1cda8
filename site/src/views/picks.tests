import test_tabs { BoundingBox, BrowserTab, css, open_tab, wait }
import extra/data_table/cells { Cell }
import ../driver { answers, at, cell, press_keys, row, saved_plan }

with test_tabs

const sheet = css(".sheet")

// Points at a place in the window, without scrolling anything.
fn point(tab: BrowserTab, x: F64, y: F64) {
  box = tab.bounding_box(sheet)
  tab.point_at(sheet, x - box.x, y - box.y)
}

// As a hand clicks: the button is down for a moment, and the pointer may slip.
fn click_slowly(tab: BrowserTab, x: F64, y: F64, slip: F64) {
  point(tab, x, y)
  tab.pointer_down()
  wait(100ms)
  if slip != 0.0 { point(tab, x + slip, y) }
  tab.pointer_up()
}

fn middle_of(box: BoundingBox) -> (F64, F64) { (box.x + box.width / 2.0, box.y + box.height / 2.0) }

fn scroll(tab: BrowserTab, x: F64, y: F64) {
  tab.scroll_by(sheet, x, y)
  wait(1s)
}

// Opens a section, and scrolls the page until its grid is well inside the window.
fn show_grid(tab: BrowserTab, heading: Str) {
  tab.click(heading)
  tab.scroll_by(heading, 0.0, tab.bounding_box(sheet).y - 200.0)
  wait(1s)
}

test "a click on May picks May, in a narrow grid that's scrolled sideways" {
  tab = open_tab("/")
  tab.resize(640, 900)
  show_grid(tab, "Monthly plan")
  scroll(tab, 300.0, 0.0)
  (x, y) = middle_of(tab.bounding_box(cell("Noir 72%", 5)))
  click_slowly(tab, x, y, 0.0)
  press_keys(tab, "7000<enter>")
  expect row(tab, "Noir 72%").starts_with("3’600.0 4’000.0 4’800.0 4’400.0 7’000.0 2’800.0")
  expect answers(tab).starts_with("355’263.5 kg")
}

test "a click on July picks July, though a little of it is hidden" {
  tab = open_tab("/")
  tab.resize(1280, 720)
  show_grid(tab, "Opening balance")
  scroll(tab, 0.0, 164.0)
  (july, august) = (Cell { line: 5, column: 1 }, Cell { line: 4, column: 1 })
  (x, y) = middle_of(tab.bounding_box(at(july)))
  click_slowly(tab, x, y, 1.0)
  press_keys(tab, "5000<enter>")
  expect tab.texts(at(july)) == ["5’000.0"] and tab.texts(at(august)) == ["–"]
  expect tab.texts(at(Cell { ..july, column: 5 })) == ["December 2026 Expired"]
  expect tab.texts(css(".opening-total p"))[0] == "January 2027 opens with no credit."
}

test "a double click in a narrow window opens the recipe that it began on" {
  tab = open_tab("/")
  tab.resize(570, 900)
  show_grid(tab, "Recipes and yields")
  (x, y) = middle_of(tab.bounding_box(cell("Chocolat chaud", 1)))
  point(tab, x, y)
  tab.double_click(sheet)
  tab.type(css("td input"), "8")
  tab.press("enter")
  expect saved_plan(tab).products.map(product => product.recipe.ground) == [62, 14, 22, 0, 8]
}
