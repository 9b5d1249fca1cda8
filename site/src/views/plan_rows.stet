// The rows of the monthly grid: what the team types, and then what comes of it.
import fields
import ../rules/amounts { Kg }
import ../rules/balance { Balance }
import ../rules/month { Credit }
import ../rules/plan { Plan }
import ./month_cells { MonthCells, month_in }

pub type RowKind = bought | sales | claimed | overdrawn | top_up | left

// A product's row has its name as the `label`, and a row of what's bought or left has its `credit`.
// The grid reads a whole row back after an edit, so `total` can't be a Figure, which has a cell's
// limit.
pub data PlanRow {
  kind: RowKind,
  credit: Credit?,
  year: Int,
  label: Text,
  months: MonthCells,
  total: Kg,
}

pub PlanRow is fields.Fields

pub fn PlanRow.id(self) -> Text { "{@kind.name} {@label}" }
pub fn PlanRow.is_typed(self) -> Bool { @kind is :bought | :sales }

table labels_of(credit: Credit) -> (Str, Str) {
  :beans  => ("Beans bought", "Bean credit left")
  :ground => ("Ground cocoa bought", "Ground cocoa credit left")
  :butter => ("Butter bought", "Butter credit left")
  :powder => ("Powder bought", "Powder credit left")
}

pub fn plan_rows(plan: Plan, balance: Balance, year: Int) -> List<PlanRow> {
  january = plan.january_of(year) else return []
  months = balance.months[january..january + 12]

  var rows = List<PlanRow>()
  for credit in Credit.all {
    bought =
      row(:bought, labels_of(credit).0, year, m => plan.purchases[january + m].weight_of(credit))
    rows.push(PlanRow { ..bought, credit })
  }

  for product in plan.products {
    rows.push(row(:sales, product.name, year, m => product.sales[january + m]))
  }

  rows += [
    row(:claimed, "May carry the claim", year, m => months[m].claimed()),
    row(:overdrawn, "Overdrawn", year, m => months[m].overdrawn()),
    row(:top_up, "Beans to close the gap", year, m => balance.top_ups[january + m]),
  ]
  for credit in Credit.all {
    left = row(:left, labels_of(credit).1, year, m => months[m].account(credit).total.closing)
    rows.push(PlanRow { ..left, credit })
  }

  rows
}

fn row(kind: RowKind, label: Str, year: Int, weight_in: fn(Size) -> Kg) -> PlanRow {
  months = MonthCells.of(weight_in)

  // What's left doesn't add up over a year, which ends with December's.
  total = if kind is :left { weight_in(11) } else { months.weights().sum() }
  PlanRow { kind, credit: none, year, label, months, total }
}

// Puts a row's edited cells in the plan.
pub fn enter(edit plan: Plan, edited: PlanRow, changed_fields: [Text]) {
  for month in changed_fields.filter_map(field => month_in(field)) {
    set_weight(edit plan, edited, month, edited.months.weights()[month])
  }
}

// Puts one of a row's months in the plan, unless another tab has removed its year or its product.
pub fn set_weight(edit plan: Plan, row: PlanRow, month_of_year: Size, weight: Kg) {
  month = (plan.january_of(row.year) else return) + month_of_year
  if row.kind is :bought and row.credit is some(credit) {
    plan.set_purchase(month, weight, credit)
  } else if row.kind is :sales and plan.position_of(row.label) is some(product) {
    plan.set_sale(product, month, weight)
  }
}
