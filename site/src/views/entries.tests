// Opening an entry, and each way of leaving it.
import test_tabs { BrowserTab, css, in_row, open_tab, wait }
import extra/data_table/cells { Cell }
import ../driver {
  Sheet, answers, at, cell, entry_field, example_answers, grid_news, grid_table, is_picked,
  open_on_touch_screen, open_sample, open_section, opening_cell, paste_on, press_keys, row,
  save_elsewhere, saved_plan, type_in,
}
import ../example { example_plan }
import ../rules/plan { Plan }
import ../sample { sample_plan }

with test_tabs

// The example's answers once July 2027 has 500 kg of beans, and the cell below or beside it 200 kg.
const with_200_below: List<Text> = ["352’153.3 kg", "October 2027", "39’985.7 kg", "21’428.7 kg"]
const with_200_beside: List<Text> = ["352’349.1 kg", "October 2027", "40’008.3 kg", "21’228.7 kg"]

test "500, Down and 200 are two weights, and so are 500, Right and 200" {
  tab = open_tab("/")
  key = each("down", "right")
  tab.click(cell("Beans bought", 7))
  press_keys(tab, "500<{key}>200<enter>")
  expect tab.texts(cell("Beans bought", 7)) == ["500.0"]
  second = if key == "down" { cell("Ground cocoa bought", 7) } else { cell("Beans bought", 8) }
  expect tab.texts(second) == ["200.0"]
  expect answers(tab) == if key == "down" { with_200_below } else { with_200_beside }
}

test "Left moves within a cell that was opened first, and Down leaves a refused entry open" {
  tab = open_tab("/")
  tab.click(cell("Beans bought", 7))
  press_keys(tab, "500<enter><up><f2><end><left>2<enter>")
  var expected = example_plan()
  expected.set_purchase(6, 5020, :beans)
  expect saved_plan(tab) == expected

  tab.click(cell("Noir 72%", 1))
  press_keys(tab, "9,000<down>")
  expect tab.value(in_row("Noir 72%", css("td:nth-child(2) input"))) == "9,000"
  expect tab.has_text(grid_news, "must be kilograms")
  tab.press("escape")
  expect saved_plan(tab) == expected
    and tab.count(entry_field) == 0
    and tab.count(css(".toast")) == 0
}

test "Home and End move within an entry that was typed over, which is one step of Undo" {
  tab = open_tab("/")
  tab.click(cell("Beans bought", 7))
  press_keys(tab, "50<home>2<end>7<enter>")
  expected: List<Text> = ["354’175.2 kg", "October 2027", "40’259.7 kg", "19’421.7 kg"]
  expect tab.texts(cell("Beans bought", 7)) == ["2’507.0"] and answers(tab) == expected
  tab.press("ctrl+z")
  expect answers(tab) == example_answers
  tab.press("ctrl+y")
  expect answers(tab) == expected
}

const moving_keys: List<Text> = [
  "up", "down", "left", "right", "pageup", "pagedown", "shift+down", "shift+right", "ctrl+up",
  "ctrl+left",
]

fn current_id(tab: BrowserTab) -> Text? { tab.attribute(grid_table, "aria-activedescendant") }

// A key may have scrolled the cell's row away, so this goes back to the top first.
fn pick(tab: BrowserTab, place: Cell) {
  tab.press_in(grid_table, "ctrl+home")
  tab.click(at(place))
}

test "a key that moves from a cell keeps its entry and moves as far, unless it moves in the text" {
  set_time_limit(5m)
  (sheet, start) = (Sheet.all[each(0..3)], each("typing", "enter", "f2", "double click"))
  (tab, place) = (open_section(sheet.heading), sheet.middle())
  for key in moving_keys {
    pick(tab, place)
    tab.press(key)
    destination = current_id(tab)

    pick(tab, place)
    match start {
      "typing" => tab.press("5")
      "double click" => tab.double_click(at(place))
      else => tab.press(start)
    }

    if start != "typing" { tab.type(entry_field, "5") }
    tab.press(key)
    if start != "typing" and (key.ends_with("left") or key.ends_with("right")) {
      expect tab.value(entry_field) == "5" and saved_plan(tab) == sample_plan()
      tab.press("escape")
    } else {
      expect saved_plan(tab) == sheet.with_entry(sample_plan(), place, 5)
      expect current_id(tab) == destination and tab.is_focused(grid_table)
      tab.press("ctrl+z")
    }
  }
}

test "no key moves on from a refused entry, or hides why it's refused" {
  set_time_limit(5m)
  sheet = Sheet.all[each(0..3)]
  tab = open_section(sheet.heading)
  tab.click(at(sheet.middle()))
  origin = current_id(tab)
  for key in moving_keys + ["enter", "tab"] {
    press_keys(tab, "5x<{key}>")
    expect tab.value(entry_field) == "5x"
      and tab.is_focused(entry_field)
      and current_id(tab) == origin
    expect tab.has_text(grid_news, "must be")
    tab.press("escape")
  }

  expect saved_plan(tab) == sample_plan()
}

test "Left moves within a new product's name, though the entry before it was typed over" {
  tab = open_section("Recipes and yields")
  tab.click(at(Sheet.recipes.middle()))
  tab.press("5")
  tab.click("Add a product")
  press_keys(tab, "<left>1<enter>")
  expect saved_plan(tab).products[3].name == "Product 14"
}

test "500 and 200 that are pasted into an open cell are two weights, and one step of Undo" {
  tab = open_tab("/")
  (text, expected) = each(("500\r\n200\r\n", with_200_below), ("500\t200\r\n", with_200_beside))
  tab.double_click(cell("Beans bought", 7))
  tab.paste(entry_field, text)
  expect tab.count(entry_field) == 0 and tab.count(css(".toast")) == 0 and answers(tab) == expected
  expect tab.texts(cell("Beans bought", 7)) == ["500.0"]
  tab.click("Undo")
  expect saved_plan(tab) == example_plan()
}

test "500 above abc is refused in an open cell" {
  tab = open_tab("/")
  tab.double_click(cell("Beans bought", 7))
  tab.paste(entry_field, "500\r\nabc\r\n")
  expect tab.has_text(grid_news, "Nothing was changed. In Ground cocoa bought, Jul: must be")
  expect tab.count(entry_field) == 0 and tab.is_disabled("Undo")
}

test "one pasted cell goes into the text, and a column into the opening balance's months" {
  tab = open_tab("/")
  tab.double_click(cell("Beans bought", 7))
  tab.paste(entry_field, "12 500\r\n")
  tab.press("enter")
  expect tab.texts(cell("Beans bought", 7)) == ["12’500.0"]

  tab.click("Opening balance")
  tab.click(opening_cell(1, 1))
  tab.press("enter")
  tab.paste(entry_field, "50\r\n200\r\n300\r\n")
  expect tab.texts(css(".opening td:nth-child(2)"))[..4] == ["50.0", "200.0", "300.0", "–"]
  expect tab.texts(css(".opening-total p")) == ["January 2027 opens with 550 kg of beans."]
}

// The page has to say `message` for over `at_least`, and for less than `at_most`.
fn expect_message(tab: BrowserTab, message: Str, at_least: Duration, at_most: Duration) {
  wait(at_least)
  expect tab.texts(css(".toast")) == ["{message} ×"]
  wait(at_most - at_least)
  expect tab.count(css(".toast")) == 0
}

test "each grid refuses a paste on its names in its own words, for long enough to read them" {
  set_time_limit(120s)
  tab = open_tab("/")
  paste_on(tab, "Noir 72%", 0, ["Truffes | 5"])
  expect_message(tab, "Nothing was pasted. No row is called “Truffes”.", 8s, 12s)

  tab.click("Opening balance")
  tab.click(opening_cell(1, 0))
  tab.paste(grid_table, "December 2026\t5\r\n")
  expect_message(
    tab,
    "Nothing was pasted. Copy the weights without their months, and paste them under a credit.",
    8s,
    12s,
  )

  tab.click("Recipes and yields")
  paste_on(tab, "Noir 72%", 0, ["Pralinés | 50"])
  expect_message(
    tab,
    "There's already a product called Pralinés, so your entry wasn't kept.",
    3s,
    8s,
  )
  expect tab.is_disabled("Undo")
}

// Blocks that land, and then some that can't be read or don't fit.
const several_cells: List<Text> = [
  "1\r\n20\r\n", "1\n200", "1\t20\r\n", "1\t2\n3\t4\n", "1\n\n", "\n1", "\t1", "1\r200\r",
  "1\nabc\n", "\"1\n200\"\n", "1\t".repeat(14), "1\n".repeat(121),
]

// What a paste has left: the plan, what the page says, and how many entries are open.
fn outcome(tab: BrowserTab) -> (Plan, List<Text>, Int) {
  (saved_plan(tab), tab.texts(grid_news) + tab.texts(css(".toast")), tab.count(entry_field))
}

test "several cells land or are refused in an open cell just as in a selected one" {
  set_time_limit(5m)
  (sheet, start) = (Sheet.all[each(0..3)], each("7", "x", "<enter>"))
  tab = open_section(sheet.heading)
  for text in several_cells {
    tab.click(at(sheet.middle()))
    tab.paste(grid_table, text)
    expected = outcome(tab)
    if expected.0 != sample_plan() { tab.press("ctrl+z") }

    tab.click(at(sheet.middle()))
    press_keys(tab, start)
    tab.paste(entry_field, text)
    expect outcome(tab) == expected
    if expected.0 != sample_plan() { tab.press("ctrl+z") }
    expect saved_plan(tab) == sample_plan()
  }
}

test "one cell is pasted into the text, whatever its line end" {
  set_time_limit(120s)
  sheet = Sheet.all[each(0..3)]
  tab = open_section(sheet.heading)
  tab.click(at(sheet.middle()))
  for line_end in ["", "\n", "\r\n", "\r"] {
    tab.press("1")
    tab.paste(entry_field, "2 500{line_end}")
    expect tab.value(entry_field) == "12 500"
    tab.press("escape")
  }
}

test "on a touch screen, a cell is edited by its button" {
  tab = open_on_touch_screen()
  tab.resize(390, 800)
  tab.tap(cell("Beans bought", 2))
  tab.tap("Edit")
  expect tab.is_focused(entry_field)
  tab.type(entry_field, "7")
  tab.press("enter")
  expect tab.texts(cell("Beans bought", 2)) == ["7.0"]
}

fn offers_edit(tab: BrowserTab, target: Str) -> Bool {
  wait(1s)
  tab.tap(target)
  tab.is_enabled("Edit")
}

test "Edit is enabled on the cells that take entries, and on every cell of the recipes" {
  set_time_limit(120s)
  tab = open_on_touch_screen()
  expect offers_edit(tab, cell("Noir 72%", 1))
  for target in [cell("Noir 72%", 0), cell("Noir 72%", 13), cell("Overdrawn", 10)] {
    expect not offers_edit(tab, target)
  }

  tab.tap("Opening balance")
  expect [0, 1, 4, 5].map(column => offers_edit(tab, opening_cell(1, column)))
    == [false, true, true, false]

  tab.tap("Recipes and yields")
  for column in [0, 1, 4] { expect offers_edit(tab, cell("Noir 72%", column)) }
  tab.tap("Edit")
  expect tab.count(entry_field) == 0 and tab.count(css(".toast")) == 0
  expect tab.texts(grid_news) == [""]
}

test "a tap on the cell below keeps a good entry, and says that a refused one wasn't kept" {
  tab = open_on_touch_screen(plan: example_plan())
  typed = each("90000", "9,000")
  tab.tap(cell("Noir 72%", 1))
  tab.tap("Edit")
  tab.type(entry_field, typed)
  tab.tap(cell("Lait des Alpes", 1))
  expect tab.has_text(css("body"), "wasn't kept") == (typed == "9,000")
  if typed == "90000" {
    expect tab.texts(cell("Noir 72%", 1)) == ["90’000.0"]
    expect answers(tab) == ["362’802.7 kg", "January 2027", "42’911.2 kg", "82’806.2 kg"]
  } else {
    expect saved_plan(tab) == example_plan()
  }
}

test "a tap or a swipe on any row keeps a good entry, and only a tap picks a cell" {
  set_time_limit(5m)
  (sheet, gesture) = (Sheet.all[each(0..3)], each("tap", "swipe sideways", "swipe up"))
  (tab, place) = (open_on_touch_screen(plan: sample_plan()), sheet.middle())
  tab.tap(sheet.heading)
  for line in [place.line - 1, place.line, place.line + 1] {
    (touched, number) = (Cell { line, column: 3 }, line + 1)
    wait(1s)
    tab.tap(at(place))
    tab.tap("Edit")
    tab.type(entry_field, "{number}")
    if gesture == "tap" {
      tab.tap(at(touched))
    } else {
      tab.finger_down(at(touched), 40.0, 16.0)
      (x, y) = if gesture == "swipe up" { (40.0, -10.0) } else { (0.0, 16.0) }
      tab.finger_move(at(touched), x, y)
      tab.finger_up()
    }

    expect saved_plan(tab) == sheet.with_entry(sample_plan(), place, number)
    expect not tab.has_text(css("body"), "wasn't kept")
    expect is_picked(tab, if gesture == "tap" { touched } else { place })
  }
}

test "an entry that's left half done goes to the year in which it was typed" {
  tab = open_sample()
  tab.double_click(cell("Drink", 1))
  tab.type(entry_field, "7")
  tab.click("2028")
  expect row(tab, "Drink") == "– – – – – – – – – – – – –"
  tab.click("2027")
  expect row(tab, "Drink") == "7.0 – 120.0 – – – – – – – – – 127.0"
}

test "a refused entry doesn't follow into another year" {
  tab = open_sample()
  type_in(tab, "Drink", 1, "7x")
  tab.click("2028")
  expect tab.count(entry_field) == 0
}

test "a refused entry doesn't vanish unnoticed when the year changes" {
  tab = open_sample()
  tab.double_click(cell("Drink", 1))
  tab.type(entry_field, "12.25")
  tab.click("2028")
  expect tab.has_text(css("body"), "“12.25” wasn't kept.")
}

type Place = plan_cell | recipe_cell | terms_field

// Each place to type in, with the buttons that take it off the screen.
const ways_off_screen: List<(Place, List<Text>)> = [
  (:plan_cell, ["Ledger"]),
  (:plan_cell, ["2028"]),
  (:plan_cell, ["March 2028"]),
  (:plan_cell, ["Add or remove a year", "Remove 2027"]),
  (:plan_cell, ["New", "The example", "Replace"]),
  (:recipe_cell, ["Ledger"]),
  (:recipe_cell, ["March 2028"]),
  (:recipe_cell, ["Remove Dark"]),
  (:terms_field, ["Ledger"]),
  (:terms_field, ["March 2028"]),
]

test "however a refused entry is left, the page says that it doesn't count" {
  set_time_limit(5m)
  (place, buttons) = ways_off_screen[each(0..ways_off_screen.size)]
  tab = open_sample()
  if place is not :plan_cell { tab.click("Recipes and yields") }
  if place is :terms_field {
    tab.type("Butter from pressing", "12.25")
  } else {
    tab.double_click(cell("Dark", 1))
    tab.type(entry_field, "12.25")
  }

  for button in buttons { tab.click(button) }
  news = if place is :terms_field { "the balance uses 80%, 40%" } else { "“12.25” wasn't kept." }
  expect tab.has_text(css("body"), news)
}

test "a refused entry isn't dropped unannounced by a click that opens another cell" {
  tab = open_tab("/")
  typed = each("9,000", "62.25")
  if typed == "62.25" { tab.click("Recipes and yields") }
  tab.click(cell("Noir 72%", 1))
  press_keys(tab, typed)
  if typed == "62.25" { tab.click("Add a product") } else { tab.double_click(cell("Noir 72%", 2)) }
  wait(3s)
  expect tab.is_focused(entry_field) and tab.has_text(css("body"), "“{typed}” wasn't kept.")
}

test "an entry that puts back a figure which another tab has changed isn't ignored unannounced" {
  tab = open_tab("/")
  tab.double_click(cell("Noir 72%", 1))
  type_in(open_tab("/"), "Noir 72%", 1, "9999")
  tab.type(entry_field, "3600")
  tab.press("enter")
  expect tab.texts(cell("Noir 72%", 1)) == ["9’999.0"]
  expect tab.has_text(css("body"), "“3600” wasn't kept.")
}

type Exit =
  | click_and_type
  | double_click
  | click_and_delete
  | heading_and_paste
  | edit_button
  | timeline

test "whatever follows a refused entry, it stays open with its reason or is said not to be kept" {
  set_time_limit(5m)
  (sheet, line) = (Sheet.all[each(0..3)], each(0, 1))
  (tab, place) = (open_on_touch_screen(plan: sample_plan()), sheet.middle())
  other = Cell { line: place.line - line, column: 1 }
  for exit in Exit.all {
    wait(1m)
    tab.click(sheet.heading)
    tab.click(at(place))
    press_keys(tab, "5x")
    match exit {
      :click_and_type | :click_and_delete => {
        tab.click(at(other))
        tab.press(if exit is :click_and_type { "7" } else { "delete" })
      }
      :double_click => tab.double_click(at(other))
      :heading_and_paste => {
        tab.click(css(".sheet th:nth-child(2)"))
        tab.set_clipboard("7")
        tab.press("ctrl+v")
      }
      :edit_button => tab.click("Edit")
      :timeline => {
        tab.click("March 2027")
        tab.press("7")
      }
    }

    wait(3s)
    if tab.count(css(".toast")) == 0 {
      expect tab.value(entry_field).starts_with("5x") and tab.is_focused(entry_field)
      tab.press("enter")
      expect tab.has_text(grid_news, "must be")
    } else {
      expect tab.texts(css(".toast")) == ["“5x” wasn't kept. ×"]
    }

    tab.press("escape")
  }
}

test "whatever another tab does meanwhile, an entry is in force or else is said not to be kept" {
  set_time_limit(5m)
  sheet = Sheet.all[each(0..3)]
  (tab, place) = (open_section(sheet.heading), sheet.middle())
  start = sheet.with_entry(sample_plan(), place, 5)
  var without_row = copy start
  if sheet is :opening { without_row.add_year_before() } else { without_row.remove_product(1) }
  others = [
    copy start,
    sheet.with_entry(start, place, 6),
    sheet.with_entry(start, Cell { ..place, column: 1 }, 6),
    copy without_row,
  ]

  for other in others {
    for number in [5, 6, 7] {
      save_elsewhere(tab, start)
      wait(1m)
      tab.double_click(at(place))
      tab.type(entry_field, "{number}.0")
      tab.hide()
      save_elsewhere(tab, other)
      wait(1m)
      tab.show()
      if other != without_row { tab.press("enter") }
      wait(3s)

      is_in_force =
        other != without_row and saved_plan(tab) == sheet.with_entry(other, place, number)
      is_told = tab.has_text(css("body"), "wasn't kept")
      expect is_in_force or (is_told and saved_plan(tab) == other)

      // A recipe that has changed turns its entry down, even if the two happen to agree.
      expect not (is_in_force and is_told) or (sheet is :recipes and other != start)
    }
  }
}

test "an entry that's still open isn't lost to a reload" {
  tab = open_tab("/")
  tab.click(cell("Beans bought", 7))
  press_keys(tab, "500")
  tab.reload()
  expect tab.texts(cell("Beans bought", 7)) == ["500.0"]
}

test "a reload keeps a good entry, and asks first about one whose refusal hasn't been shown" {
  set_time_limit(5m)
  (sheet, keys) =
    (each(Sheet.plan, Sheet.opening, Sheet.recipes, none), each("", "5", "5x", "5x<enter>"))
  tab = open_section((sheet else Sheet.recipes).heading)
  var with_five = sample_plan()
  if sheet is some(grid) {
    tab.click(at(grid.middle()))
    with_five = grid.with_entry(with_five, grid.middle(), 5)
  } else {
    tab.click("Credits last for")
    tab.press("ctrl+a")
    with_five.terms.life = 5
  }

  press_keys(tab, keys)
  tab.reload()
  expect saved_plan(tab) == if keys == "5" { with_five } else { sample_plan() }
  expect tab.browser_messages().has("Leave site?") == (keys == "5x")
}
