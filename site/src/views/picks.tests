import test_tabs { BoundingBox, BrowserTab, css, open_tab, wait }
import extra/data_table/cells { Cell }
import ../driver {
  answers, at, cell, entry_field, is_picked, open_plan, press_keys, row, saved_plan,
}
import ../example { example_plan }
import ../rules/plan { Plan }
import ../rules/sales { Recipe }

with test_tabs

const sheet = css(".sheet")

// Points at a place in the window, without scrolling anything.
fn point(tab: BrowserTab, x: F64, y: F64) {
  box = tab.bounding_box(sheet)
  tab.point_at(sheet, x - box.x, y - box.y)
}

// As a hand clicks: the button is down for a moment, and the pointer may slip.
fn click_slowly(tab: BrowserTab, x: F64, y: F64, slip: F64) {
  point(tab, x, y)
  tab.pointer_down()
  wait(100ms)
  if slip != 0.0 { point(tab, x + slip, y) }
  tab.pointer_up()
}

fn middle_of(box: BoundingBox) -> (F64, F64) { (box.x + box.width / 2.0, box.y + box.height / 2.0) }

fn scroll(tab: BrowserTab, x: F64, y: F64) {
  tab.scroll_by(sheet, x, y)
  wait(1s)
}

// Opens a section, and scrolls the page until its grid is well inside the window.
fn show_grid(tab: BrowserTab, heading: Str) {
  tab.click(heading)
  tab.scroll_by(heading, 0.0, tab.bounding_box(sheet).y - 200.0)
  wait(1s)
}

test "a click on May picks May, in a narrow grid that's scrolled sideways" {
  tab = open_tab("/")
  tab.resize(640, 900)
  show_grid(tab, "Monthly plan")
  scroll(tab, 300.0, 0.0)
  (x, y) = middle_of(tab.bounding_box(cell("Noir 72%", 5)))
  click_slowly(tab, x, y, 0.0)
  press_keys(tab, "7000<enter>")
  expect row(tab, "Noir 72%").starts_with("3’600.0 4’000.0 4’800.0 4’400.0 7’000.0 2’800.0")
  expect answers(tab)[0] == "355’263.5 kg"
}

test "a click on July picks July, though a little of it is hidden" {
  tab = open_tab("/")
  tab.resize(1280, 720)
  show_grid(tab, "Opening balance")
  scroll(tab, 0.0, 164.0)
  (july, august) = (Cell { line: 5, column: 1 }, Cell { line: 4, column: 1 })
  (x, y) = middle_of(tab.bounding_box(at(july)))
  click_slowly(tab, x, y, 1.0)
  press_keys(tab, "5000<enter>")
  expect tab.texts(at(july)) == ["5’000.0"] and tab.texts(at(august)) == ["–"]
  expect tab.texts(at(Cell { ..july, column: 5 })) == ["December 2026 Expired"]
  expect tab.texts(css(".opening-total p"))[0] == "January 2027 opens with no credit."
}

test "a double click in a narrow window opens the recipe that it began on" {
  tab = open_tab("/")
  tab.resize(570, 900)
  show_grid(tab, "Recipes and yields")
  (x, y) = middle_of(tab.bounding_box(cell("Chocolat chaud", 1)))
  point(tab, x, y)
  tab.double_click(sheet)
  tab.type(entry_field, "8")
  tab.press("enter")
  expect saved_plan(tab).products.map(product => product.recipe.ground) == [62, 14, 22, 0, 8]
}

// Every grid of this plan is long enough to scroll, and its names differ in length.
fn long_plan() -> Plan {
  var plan = example_plan()
  while plan.can_add_product() {
    name = "{plan.products.size}{" aux noisettes".repeat(plan.products.size % 3)}"
    plan.add_product(name, Recipe { butter: 10 })
  }

  plan
}

const headings: List<Text> = ["Monthly plan", "Opening balance", "Recipes and yields", "Ledger"]

fn open_grid(heading: Str, width: Int) -> BrowserTab {
  tab = open_plan(long_plan())
  tab.resize(width, 720)
  show_grid(tab, heading)
  tab
}

// The part of the window where cells show, clear of the names, the headers and the scroll bars.
fn view_of_cells(tab: BrowserTab) -> BoundingBox {
  (box, corner) = (tab.bounding_box(sheet), tab.bounding_box(css(".sheet th:first-child")))
  masthead = tab.bounding_box(css(".masthead"))
  (x, y) =
    (corner.x + corner.width, max(max(corner.y + corner.height, masthead.y + masthead.height), 0.0))
  BoundingBox {
    x,
    y,
    width: box.x + box.width - 16.0 - x,
    height: min(box.y + box.height - 16.0, 720.0) - y,
  }
}

// The first and the last point in view, each way.
fn corners(view: BoundingBox) -> List<(F64, F64)> {
  (right, bottom) = (view.x + view.width - 3.0, view.y + view.height - 3.0)
  [(view.x + 3.0, view.y + 3.0), (right, view.y + 3.0), (view.x + 3.0, bottom), (right, bottom)]
}

fn cell_under(tab: BrowserTab, x: F64, y: F64) -> Cell {
  lines = tab.bounding_boxes(css(".sheet tbody tr[aria-rowindex]"))
  nth = lines.find_where(box => box.y <= y < box.y + box.height) else panic("no row is there")
  column = tab.bounding_boxes(css(".sheet th")).find_last_where(box => box.x <= x)
    else panic("no column is there")
  index =
    tab.attribute(css(".sheet tbody tr:nth-child({nth + 1} of [aria-rowindex])"), "aria-rowindex")
  Cell { line: (index?.to_int() else panic("a row has an index")) - 2, column }
}

test "a click or a double click picks the cell that it began on, at each edge of any scrolled grid" {
  set_time_limit(5m)
  tab = open_grid(headings[each(0..4)], each(390, 640, 1024))
  for corner in 0..4 {
    for is_double in [false, true] {
      scroll(tab, 43.0, 11.0)
      (x, y) = corners(view_of_cells(tab))[corner]
      place = cell_under(tab, x, y)

      // The ledger's headings are no cells to pick, and a click folds them.
      if tab.attribute(at(place), "aria-readonly") is none { continue }
      if is_double {
        point(tab, x, y)
        tab.double_click(sheet)
        is_typed = tab.attribute(at(place), "aria-readonly") == "false"
        expect tab.count(entry_field) == if is_typed { 1 } else { 0 }
        tab.press("escape")
      } else {
        click_slowly(tab, x, y, 2.0)
      }

      expect is_picked(tab, place)
    }
  }
}

test "a click picks its cell even if the entry that it keeps moves the grid" {
  set_time_limit(120s)
  (tab, is_double) = (open_tab("/"), each(false, true))
  tab.resize(each(900, 1280), 2000)
  tab.click(cell("Beans bought", 1))
  press_keys(tab, "99999999")
  place = Cell { line: 4, column: 7 }
  (x, y) = middle_of(tab.bounding_box(at(place)))
  if is_double {
    point(tab, x, y)
    tab.double_click(sheet)
  } else {
    click_slowly(tab, x, y, 2.0)
  }

  expect cell_under(tab, x, y) != place
  expect is_picked(tab, place) and tab.count(entry_field) == if is_double { 1 } else { 0 }
}

test "Left moves within a cell that a double click opens, even if the grid moves between its halves" {
  tab = open_tab("/")
  tab.resize(1280, 2000)
  tab.click(cell("Beans bought", 1))
  press_keys(tab, "99999999")
  place = Cell { line: 4, column: 7 }
  (x, y) = middle_of(tab.bounding_box(at(place)))
  point(tab, x, y)
  tab.double_click(sheet)
  expect cell_under(tab, x, y) != place
  press_keys(tab, "<end><left>1<enter>")
  expect tab.texts(at(place)) == ["24’010.0"]
}

test "picking a product moves neither the recipes nor their buttons" {
  set_time_limit(120s)
  tab = open_grid("Recipes and yields", each(390, 570, 680, 1280))
  layouts = [0, 5, 6].map(line => {
    tab.click(at(Cell { line, column: 1 }))
    (grid, button) = (tab.bounding_box(sheet), tab.bounding_box("Move down"))
    (button.x, grid.y - button.y)
  })

  expect layouts.all(layout => layout == layouts[0])
}

test "a drag to the edge of a scrolled grid selects just the block that it spans" {
  set_time_limit(120s)
  tab = open_grid(headings[each(0..3)], each(390, 640))
  scroll(tab, 43.0, 43.0)
  view = view_of_cells(tab)
  (x, y) = (view.x + view.width - 3.0, view.y + 70.0)
  start = cell_under(tab, x, y)
  point(tab, x, y)
  tab.pointer_down()
  end = cell_under(tab, view.x + 4.0, view.y + 4.0)
  for slip in [4.0, 3.0, 2.0] {
    wait(100ms)
    point(tab, view.x + slip, view.y + slip)
  }

  tab.pointer_up()
  expect tab.count(css("td[aria-selected=true]"))
    == (start.line - end.line + 1) * (start.column - end.column + 1)
  expect [start, end].all(place => tab.attribute(at(place), "aria-selected") == "true")
}

test "the keys bring the current cell into view" {
  set_time_limit(120s)
  tab = open_grid(headings[each(0..3)], each(390, 1024))
  tab.click(at(Cell { line: 1, column: 1 }))
  for keys in [
    "<ctrl+end><left>", "<left><left><left>", "<pageup><pageup><up>", "<ctrl+home><right>",
  ] {
    press_keys(tab, keys)
    wait(100ms)
    (view, box) = (view_of_cells(tab), tab.bounding_box(css("td[aria-selected=true]")))
    expect view.x - 1.0 <= box.x and box.x + box.width <= view.x + view.width + 17.0
    expect view.y - 1.0 <= box.y and box.y + box.height <= view.y + view.height + 17.0
  }
}
