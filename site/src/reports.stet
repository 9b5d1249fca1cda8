// The balance as CSV, for a spreadsheet or an auditor.
import csv
import ./reported { Reported }
import ./rules/balance { Balance }
import ./rules/month { Credit }
import ./rules/plan { Plan }

pub fn ledger_csv(plan: Plan, balance: Balance, in_whole_kg: Bool) -> Text {
  var out = csv.Writer.for_people(',')
  out.write_row([
    "Month", "Credit", "Opening kg", "Added kg", "Used kg", "Expired kg", "Closing kg",
  ])
  for m, month in balance.months {
    for credit in Credit.all {
      exact = month.account(credit).total
      moved = if in_whole_kg { exact.in_whole_kg() } else { exact }
      weights = [moved.opening, moved.added, moved.used, moved.expired, moved.closing]
      out.write_cell("{plan.date_of(m)}")
      out.write_cell(credit.label)
      for weight in weights { out.write_cell("{Reported.of(weight, in_whole_kg)}") }
      out.end_row()
    }
  }

  out.take_text()
}

// Excel only reads a product's accents properly if the file begins with this.
const byte_order_mark = "\u{feff}"

pub fn sales_csv(plan: Plan, balance: Balance) -> Text {
  var out = csv.Writer.for_people(',')
  out.write_row(["Month", "Product", "Planned kg", "May carry the claim kg", "Overdrawn kg"])
  for m, month in balance.months {
    for p, sale in month.sales {
      if sale.order.planned == 0 { continue }
      out.write_cell("{plan.date_of(m)}")
      out.write_cell(plan.products[p].name)
      for weight in [sale.order.planned, sale.claimed, sale.overdrawn()] {
        out.write_cell("{weight}")
      }

      out.end_row()
    }
  }

  byte_order_mark + out.take_text()
}
