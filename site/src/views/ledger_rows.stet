// The rows of the ledger: for each credit, the lines that take it from opening to closing.
import fields
import ../reported { Reported }
import ../rules/month { Credit, Month }
import ../rules/statement { Line, Statement }
import ./month_cells { MonthCells }

pub data LedgerRow { credit: Credit, line: Line, label: Text, months: MonthCells, total: Reported }
pub LedgerRow is fields.Fields

table label_of(line: Line, credit: Credit) -> Str {
  :opening | _       => "Opening"
  :bought  | _       => "+ Bought"
  :made    | :ground => "+ From roasting"
  :made    | _       => "+ From pressing"
  :used    | :beans  => "− Roasted"
  :used    | _       => "− In products"
  :pressed | _       => "− Pressed"
  :expired | _       => "− Expired"
  :closing | _       => "= Closing"
}

// `months` are the twelve of one year.
pub fn ledger_rows(months: [Month], in_whole_kg: Bool) -> List<LedgerRow> {
  var rows = List<LedgerRow>()
  for credit in Credit.all {
    by_month = List.filled_by(12, m => Statement.over(months[m..m + 1], credit, in_whole_kg))
    for_year = Statement.over(months, credit, in_whole_kg)
    for line in Line.all {
      if line is :made and credit is :beans { continue }
      if line is :pressed and credit is not :ground { continue }
      rows.push(LedgerRow {
        credit,
        line,
        label: label_of(line, credit),
        months: MonthCells.of(m => by_month[m].weight_of(line)),
        total: Reported.of(for_year.weight_of(line), in_whole_kg),
      })
    }
  }

  rows
}
