// The line above the monthly grid, which explains the current cell.
import ../store
import ../wording { long_month }
import ./notes
import ./plan_rows { PlanRow }

// `month` is none unless the cursor is in a month's column.
pub view CellNote(row: PlanRow?, month: Size?) {
  <p class="note" aria-live="polite">
    if row is some(current) and month is some(m) {
      <b>"{current.label}, {long_month(store.plan.date_of(m))}"</b>" "
      <span>{explain(current, m)}</span>
    } else {
      <b>"Pick a cell and type"</b>" "
      <span>
        "the certified cocoa that you buy, or the sales that you plan. You can paste from a spreadsheet too."
      </span>
    }
  </p>
}

fn explain(row: PlanRow, month: Size) -> Text {
  (plan, balance) = (store.plan, store.balance)
  match row.kind {
    :bought => notes.purchase_note(plan, balance, month, row.credit else return "")
    :sales => notes.sale_note(plan, balance, month, plan.position_of(row.label) else return "")
    :claimed => notes.claimed_note(balance, month)
    :overdrawn => notes.overdrawn_note(plan, balance, month)
    :top_up => notes.top_up_note(balance, month)
    :left => notes.credit_note(plan, balance, month, row.credit else return "")
  }
}
