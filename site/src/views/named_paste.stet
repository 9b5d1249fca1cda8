// A paste that begins in the monthly grid's column of names, where each line finds its own row.
import unicode
import ../rules/amounts { Kg }
import ../rules/plan { Plan }
import ../wording { month_names }
import ./figures { Figure }
import ./plan_rows { PlanRow, set_weight }
import ./refusal { Refusal }

// A name, twelve months and the year's total.
const max_cells = 14

// Puts each line's weights in the row that it names, from January on, and returns how many rows got
// a line. A failure may leave the plan half changed, so call this through `store.change`.
pub fn paste_by_name(edit plan: Plan, rows: [PlanRow], lines: [List<Text>]) -> Size {
  var named = Set<Text>()
  for cells in lines {
    if cells.all(cell => unicode.trim(cell).is_empty()) { continue }
    name = unicode.trim(cells[0])
    if name.is_empty() { fail Refusal { reason: "A line has no name." } }

    row = rows[row_named(rows, name)]
    if not row.is_typed() { continue }
    if not named.add(name) { fail Refusal { reason: "“{name}” comes twice." } }
    if cells.size > max_cells {
      fail Refusal { reason: "“{name}” runs past the year's total." }
    }

    for month, text in cells[1..min(cells.size, max_cells - 1)] {
      weight = weight_in(text)
        else fail Refusal { reason: "“{name}” in {month_names[month]} {Figure.misfit}" }
      set_weight(edit plan, row, month, weight)
    }
  }

  named.size
}

// Two rows can fit, since a product may be called "Overdrawn", and a saved name may have spaces.
fn row_named(rows: [PlanRow], name: Str) -> Size {
  claim if succeeds {
    result < rows.size
      and every r, row in rows { (unicode.trim(row.label) == name) == (r == result) }
  }

  claim if fails {
    every r, row in rows {
      if unicode.trim(row.label) == name {
        any other, twin in rows { other != r and unicode.trim(twin.label) == name }
      }
    }
  }

  first = rows.find_where(row => unicode.trim(row.label) == name)
    else fail Refusal { reason: "No row is called “{name}”." }
  if rows.find_last_where(row => unicode.trim(row.label) == name) != first {
    fail Refusal { reason: "More than one row is called “{name}”." }
  }

  first
}

// An empty cell clears its month, as it does in any other paste.
fn weight_in(text: Str) -> Kg? {
  if unicode.trim(text).is_empty() { 0 } else { Figure.read(text)?.kg }
}
