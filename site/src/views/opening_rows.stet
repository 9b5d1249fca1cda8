// The rows of the opening balance: one for each month of purchase, with the newest first.
import fields
import time { YearMonth }
import ../rules/amounts { Kg }
import ../rules/month { Credit }
import ../rules/plan { Plan, opening_months }
import ./figures { Figure, cell_for }

// Each weight's field has its credit's name. `last` is the last month of those weights' life.
pub data OpeningRow {
  date: YearMonth,
  beans: Figure?,
  ground: Figure?,
  butter: Figure?,
  powder: Figure?,
  last: YearMonth,
  is_expired: Bool,
}

pub OpeningRow is fields.Fields

pub fn OpeningRow.weight_of(self, credit: Credit) -> Kg {
  cell = match credit {
    :beans => @beans
    :ground => @ground
    :butter => @butter
    :powder => @powder
  }

  cell?.kg else 0
}

pub fn OpeningRow.is_empty(self) -> Bool { Credit.all.all(credit => @weight_of(credit) == 0) }

pub fn opening_rows(plan: Plan) -> List<OpeningRow> {
  List.filled_by(opening_months, age => {
    month = -1 - age
    bought = plan.opening[opening_months + month]
    OpeningRow {
      date: plan.date_of(month),
      beans: cell_for(bought.beans),
      ground: cell_for(bought.ground),
      butter: cell_for(bought.butter),
      powder: cell_for(bought.powder),
      last: plan.date_of(plan.last_month_of(month)),
      is_expired: plan.last_month_of(month) < 0,
    }
  })
}

// Puts a row's edited cells in the plan, unless another tab has moved the plan's start too far.
pub fn enter(edit plan: Plan, edited: OpeningRow, changed_fields: [Text]) {
  for credit in changed_fields.filter_map(field => Credit.from_name(field)) {
    _ = plan.set_opening(edited.date, edited.weight_of(credit), credit)
  }
}
