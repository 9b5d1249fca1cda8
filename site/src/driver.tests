// Steps that the page tests share.
import json
import test_tabs { BrowserTab, css, in_row, open_blank_tab }
import extra/data_table/cells { Cell }
import ./rules/amounts { Kg, Share }
import ./rules/month { Credit }
import ./rules/plan { Plan }
import ./rules/sales { Recipe }
import ./sample { sample_plan }

pub fn open_plan(plan: Plan) -> BrowserTab {
  tab = open_blank_tab()
  tab.store(:local, "cocoa-plan", json.encode(plan))
  tab.visit("/")
  tab
}

pub fn open_sample() -> BrowserTab { open_plan(sample_plan()) }

// A cell of a grid. The label is in column 0, so January is column 1.
pub fn cell(label: Str, column: Int) -> Text { in_row(label, css("td:nth-child({column + 1})")) }

pub fn type_in(tab: BrowserTab, label: Str, column: Int, text: Str) {
  tab.double_click(cell(label, column))
  tab.type(css("td input"), text)
  tab.press("enter")
}

// Pastes lines whose cells are separated by " | ", as a spreadsheet would send them.
pub fn paste_on(tab: BrowserTab, label: Str, column: Int, lines: [Str]) {
  tab.click(cell(label, column))
  tab.paste(css("[role=grid]"), lines.map(line => "{line.replace(" | ", "\t")}\r\n").join(""))
}

pub fn saved_plan(tab: BrowserTab) -> Plan {
  json.try_decode<Plan>(tab.stored(:local, "cocoa-plan") else "") else panic("no plan is saved")
}

// All that a row shows after its label, with spaces between the cells.
pub fn row(tab: BrowserTab, label: Str) -> Text {
  tab.texts(in_row(label, css("td:not(:first-child)"))).join(" ")
}

pub fn downloaded(tab: BrowserTab, item: Str) -> Text {
  tab.click("Download")
  tab.click(item)
  (tab.downloads().last() else panic("nothing was downloaded")).text()
}

// The four answers at the top of the page.
pub fn answers(tab: BrowserTab) -> Text { tab.texts(css(".answer")).join(" | ") }

// Types a key at a time, wherever the focus is. A key's name is in angle brackets, as in
// "5<down>7".
pub fn press_keys(tab: BrowserTab, keys: Str) {
  for part in keys.split('>') {
    (typed, name) = part.cut('<')
    for key in typed.chars { tab.press("{key}") }
    if name is some(key) { tab.press(key) }
  }
}

// The grids that take entries.
pub table Sheet | heading: Str         | middle_line: Size {
  plan          | "Monthly plan"       | 5
  opening       | "Opening balance"    | 1
  recipes       | "Recipes and yields" | 1
}

// A cell of the sample that takes a small number, as all round it do. It's in White's row, if the
// grid has products.
pub fn Sheet.middle(self) -> Cell { Cell { line: @middle_line, column: 2 } }

pub fn Sheet.open(self) -> BrowserTab {
  tab = open_sample()
  tab.click(@heading)
  tab
}

// The plan with a number in one of this grid's cells.
pub fn Sheet.with_entry(self, take plan: Plan, place: Cell, number: Int) -> Plan {
  var changed = plan
  (line, column) = (place.line, place.column - 1)
  match self {
    :plan if line < 4 => changed.set_purchase(column, Kg(number), credit: Credit.all[line])
    :plan => changed.set_sale(line - 4, column, Kg(number))
    :opening => {
      expect changed.set_opening(changed.date_of(-1 - line), Kg(number), Credit.all[column])
    }
    :recipes => {
      recipe = changed.products[line].recipe
      var shares = [recipe.ground, recipe.butter, recipe.powder]
      shares[column] = Share(number)
      changed.set_recipe(line, Recipe { ground: shares[0], butter: shares[1], powder: shares[2] })
    }
  }

  changed
}

// A cell of the grid that's on show, by its place.
pub fn at(place: Cell) -> Text {
  css(".sheet tr[aria-rowindex='{place.line + 2}'] td:nth-child({place.column + 1})")
}

// Whether this cell is selected, and no other.
pub fn is_picked(tab: BrowserTab, place: Cell) -> Bool {
  tab.attribute(at(place), "aria-selected") == "true"
    and tab.count(css(".sheet td[aria-selected=true]")) == 1
}
