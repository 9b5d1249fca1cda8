// The rows of the ledger: for each credit, the lines that take it from opening to closing.
import fields
import ../rules/amounts { Kg }
import ../rules/balance { total_over }
import ../rules/month { Credit, Month }
import ./year { Year }

pub type Line = opening | bought | made | used | pressed | expired | closing

pub data LedgerRow { credit: Credit, line: Line, label: Text, months: Year, total: Kg }
pub LedgerRow is fields.Fields

table label_of(line: Line, credit: Credit) -> Str {
  :opening | _       => "Opening"
  :bought  | _       => "+ Bought"
  :made    | :ground => "+ From roasting"
  :made    | _       => "+ From pressing"
  :used    | :beans  => "− Roasted"
  :used    | _       => "− In products"
  :pressed | _       => "− Pressed"
  :expired | _       => "− Expired"
  :closing | _       => "= Closing"
}

// `months` are the twelve of one year.
pub fn ledger_rows(months: [Month]) -> List<LedgerRow> {
  var rows = List<LedgerRow>()
  for credit in Credit.all {
    for line in Line.all {
      if line is :made and credit is :beans { continue }
      if line is :pressed and credit is not :ground { continue }
      rows.push(LedgerRow {
        credit,
        line,
        label: label_of(line, credit),
        months: Year.of(m => weight_over(months[m..m + 1], credit, line)),
        total: weight_over(months, credit, line),
      })
    }
  }

  rows
}

// Credit is added in two ways, and ground cocoa is used in two, which get a line each.
fn weight_over(months: [Month], credit: Credit, line: Line) -> Kg {
  moved = total_over(months, credit)
  pressed: Kg = if credit is :ground { months.sum(month => month.pressed) } else { 0 }
  bought = months.sum(month => credit.weight_in(month.bought))
  match line {
    :opening => moved.opening
    :bought => bought
    :made => moved.added - bought
    :used => moved.used - pressed
    :pressed => pressed
    :expired => moved.expired
    :closing => moved.closing
  }
}
