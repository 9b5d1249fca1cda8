// A weight in a cell of any grid or table: how it's read, copied and drawn.
import unicode
import extra/data_table { Column }
import ../rules/amounts { Kg }
import ../rules/plan { max_entry }
import ../wording

// It's copied as a plain number, and can be typed with its thousands marked.
pub data Figure { kg: Kg }

pub Figure is Shown, FromText {
  misfit = "must be kilograms from 0 to 100’000’000, with one decimal at most. Write 250,000 as 250 or as 250000."

  fn text(self) -> Text { wording.without_zero("{@kg}") }

  fn read(text: Str) -> Figure? {
    // A spreadsheet's accounting format shows 0 as a dash.
    if unicode.trim(text) is "-" | "–" { return Figure { kg: 0 } }
    kg = Kg.units(try wording.read_tenths(text))
    if kg <= max_entry { Figure { kg } } else { none }
  }
}

// A weight of 0 is an empty cell.
pub fn cell_for(kg: Kg) -> Figure? {
  if kg == 0 { none } else { Figure { kg } }
}

pub fn number_column(field: Str, label: Str, width: Int) -> Column {
  data_table.column(field, label, sortable: false, width: width, numeric: true)
}

// A cell's weight, with a quiet decimal.
pub view Amount(kg: Kg) {
  (whole, tenth) = (wording.thousands(kg.units / 10), kg.units % 10)

  if kg == 0 {
    <span class="faint">"–"</span>
  } else {
    <span>{whole}<span class.faint={tenth == 0}>".{tenth}"</span></span>
  }
}
