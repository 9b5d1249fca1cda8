// Steps that the page tests share.
import json
import test_tabs { BrowserTab, css, in_row, open_blank_tab }
import extra/data_table/cells { Cell }
import ./rules/amounts { Kg, Share }
import ./rules/month { Credit }
import ./rules/plan { Plan }
import ./rules/sales { Recipe }
import ./sample { sample_plan }

// This isn't the page's own constant, since a page that changed its key would lose every saved
// plan.
pub const storage_key = "cocoa-plan"

// Saves a plan as another tab would. A tab that the browser has frozen, or kept for its Back
// button, doesn't hear of that.
pub fn save_elsewhere(tab: BrowserTab, plan: Plan, is_heard: Bool = true) {
  tab.store(:local, storage_key, json.encode(plan), is_heard: is_heard)
}

pub fn saved_text(tab: BrowserTab) -> Text? { tab.stored(:local, storage_key) }

pub fn saved_plan(tab: BrowserTab) -> Plan {
  json.try_decode<Plan>(saved_text(tab) else "") else panic("no plan is saved")
}

// Opens the page in a browser that has this text saved in place of a plan.
pub fn open_saved(text: Str) -> BrowserTab {
  tab = open_blank_tab()
  tab.store(:local, storage_key, text)
  tab.visit("/")
  tab
}

pub fn open_plan(plan: Plan) -> BrowserTab { open_saved(json.encode(plan)) }
pub fn open_sample() -> BrowserTab { open_plan(sample_plan()) }

pub fn open_section(heading: Str, plan: Plan = sample_plan()) -> BrowserTab {
  tab = open_plan(plan)
  tab.click(heading)
  tab
}

// The window is a tablet's. With no plan, it's a first visit.
pub fn open_on_touch_screen(plan: Plan? = none) -> BrowserTab {
  tab = open_blank_tab()
  tab.add_touch_screen()
  if plan is some(saved) { save_elsewhere(tab, saved) }
  tab.visit("/")
  tab.resize(1024, 768)
  tab
}

// The grid that's on show, which gets the keys and pastes while no entry is open.
pub const grid_table = css("[role=grid]")

// The field in the cell that's open.
pub const entry_field = css("td input")

// The line under the grid, which says what was just changed, or why an entry was refused.
pub const grid_news = css(".sheet + *")

// A cell of a grid. The label is in column 0, so January is column 1.
pub fn cell(label: Str, column: Int) -> Text { in_row(label, css("td:nth-child({column + 1})")) }

// A cell of the grid that's on show, by its place.
pub fn at(place: Cell) -> Text {
  css(".sheet tr[aria-rowindex='{place.line + 2}'] td:nth-child({place.column + 1})")
}

// A cell of the opening balance. A month's name won't find it, since that's also in the row whose
// life it ends.
pub fn opening_cell(months_back: Int, column: Int) -> Text {
  at(Cell { line: months_back - 1, column })
}

pub fn type_at(tab: BrowserTab, target: Str, text: Str) {
  tab.double_click(target)
  tab.type(entry_field, text)
  tab.press("enter")
}

pub fn type_in(tab: BrowserTab, label: Str, column: Int, text: Str) {
  type_at(tab, cell(label, column), text)
}

// Pastes lines whose cells are separated by " | ", as a spreadsheet would send them.
pub fn paste_on(tab: BrowserTab, label: Str, column: Int, lines: [Str]) {
  tab.click(cell(label, column))
  tab.paste(grid_table, lines.map(line => "{line.replace(" | ", "\t")}\r\n").join(""))
}

// All that a row shows after its label, with spaces between the cells.
pub fn row(tab: BrowserTab, label: Str) -> Text {
  tab.texts(in_row(label, css("td:not(:first-child)"))).join(" ")
}

pub fn downloaded(tab: BrowserTab, item: Str) -> Text {
  tab.click("Download")
  tab.click(item)
  (tab.downloads().last() else panic("nothing was downloaded")).text()
}

// The weight that may carry the claim, the first overdrawn month, the stranded powder and the beans
// to close the gap.
pub fn answers(tab: BrowserTab) -> List<Text> { tab.texts(css(".answer")) }

pub const example_answers: List<Text> = [
  "351’663.5 kg", "October 2027", "39’929.4 kg", "21’928.7 kg",
]

// Types a key at a time, wherever the focus is. A key's name is in angle brackets, as in
// "5<down>7".
pub fn press_keys(tab: BrowserTab, keys: Str) {
  for part in keys.split('>') {
    (typed, name) = part.cut('<')
    for key in typed.chars { tab.press("{key}") }
    if name is some(key) { tab.press(key) }
  }
}

// The grids that take entries.
pub table Sheet | heading: Str         | middle_line: Size {
  plan          | "Monthly plan"       | 5
  opening       | "Opening balance"    | 1
  recipes       | "Recipes and yields" | 1
}

// A cell of the sample that takes a small number, as all round it do. It's in White's row, if the
// grid has products.
pub fn Sheet.middle(self) -> Cell { Cell { line: @middle_line, column: 2 } }

// The plan with a number in one of this grid's cells.
pub fn Sheet.with_entry(self, take plan: Plan, place: Cell, number: Int) -> Plan {
  var changed = plan
  (line, column) = (place.line, place.column - 1)
  match self {
    :plan if line < 4 => changed.set_purchase(column, Kg(number), Credit.all[line])
    :plan => changed.set_sale(line - 4, column, Kg(number))
    :opening => {
      expect changed.set_opening(changed.date_of(-1 - line), Kg(number), Credit.all[column])
    }
    :recipes => {
      recipe = changed.products[line].recipe
      var shares = [recipe.ground, recipe.butter, recipe.powder]
      shares[column] = Share(number)
      changed.set_recipe(line, Recipe { ground: shares[0], butter: shares[1], powder: shares[2] })
    }
  }

  changed
}

// Whether this cell is selected, and no other.
pub fn is_picked(tab: BrowserTab, place: Cell) -> Bool {
  tab.attribute(at(place), "aria-selected") == "true"
    and tab.count(css(".sheet td[aria-selected=true]")) == 1
}
