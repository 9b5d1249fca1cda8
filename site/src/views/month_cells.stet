// The twelve months of one row of a grid. The grid finds its cells by their fields' names, so these
// can't be a list.
import extra/data_table { Column }
import ../rules/amounts { Kg }
import ../wording
import ./figures { Figure, cell_for, number_column }

pub data MonthCells {
  jan: Figure?,
  feb: Figure?,
  mar: Figure?,
  apr: Figure?,
  may: Figure?,
  jun: Figure?,
  jul: Figure?,
  aug: Figure?,
  sep: Figure?,
  oct: Figure?,
  nov: Figure?,
  dec: Figure?,
}

pub fn MonthCells.of(weight_in: fn(Size) -> Kg) -> MonthCells {
  all = List.filled_by(12, month => cell_for(weight_in(month)))
  MonthCells {
    jan: all[0],
    feb: all[1],
    mar: all[2],
    apr: all[3],
    may: all[4],
    jun: all[5],
    jul: all[6],
    aug: all[7],
    sep: all[8],
    oct: all[9],
    nov: all[10],
    dec: all[11],
  }
}

pub fn MonthCells.weights(self) -> List<Kg> {
  cells = [@jan, @feb, @mar, @apr, @may, @jun, @jul, @aug, @sep, @oct, @nov, @dec]
  cells.map(cell => cell?.kg else 0)
}

pub fn MonthCells.largest(self) -> Kg { @weights().max() else 0 }

fn field_of(month: Size) -> Text { "months.{wording.short_name(month).lower_ascii()}" }

// Which month of the year a column is for, counting from 0.
pub fn month_in(field: Str) -> Size? {
  List.filled_by(12, field_of).find_where(each => each == field)
}

// The columns for rows that have a `label`, MonthCells called `months`, and a `total`. They start
// about wide enough for the `largest` weight of a month, so that they're even, and keep still while
// rows scroll into view. The style sheet widens any whose figures need more.
pub fn year_columns(year: Int, largest: Kg) -> List<Column> {
  width = max(wording.figure(largest).replace("’", "'").size * 8 + 6, 72)
  [data_table.column("label", "Kilograms", sortable: false, width: 184)]
    + List.filled_by(12, month => number_column(field_of(month), wording.short_name(month), width))
    + [number_column("total", "{year}", width)]
}
