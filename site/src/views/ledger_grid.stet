// The ledger, which can be read and copied but not typed in.
import extra/data_table { FilterOption }
import extra/data_table/grid
import ../on_show
import ../reported { Reported }
import ../rules/month { Credit }
import ../store
import ../wording { thousands }
import ./figures { Amount }
import ./ledger_rows { ledger_rows }
import ./month_cells { month_in, year_columns }
import ./picks

pub view LedgerGrid() {
  live january = store.plan.january_of(on_show.year) else 0
  live rows = ledger_rows(store.balance.months[@january..@january + 12], on_show.in_whole_kg)
  live largest = @rows.map(row => row.months.largest()).max() else 0
  live credits = Credit.all.map(credit => FilterOption { value: credit.name, label: credit.label })
  live columns = year_columns(on_show.year, @largest)
    + [data_table.column("credit", "Credit", options: @credits, hidden: true)]
  live table =
    data_table.table(@rows, row => "{row.credit.name} {row.line.name}", @columns, is_paged: false)
  live cursor = grid.cursor(@table, can_edit: (_, _) => false, group_by: "credit")

  <div class="lead">
    <label>
      <input
        type="checkbox"
        role="switch"
        checked={on_show.in_whole_kg}
        on.change={on_show.choose_whole_kg(checked)}
      />
      "Whole kilograms"
    </label>
    <p class="hint">
      "Only what a month's sales lack is roasted or pressed, and the oldest credit goes first. Every column adds up exactly"
      if on_show.in_whole_kg { ", so a weight may be rounded the other way." } else { "." }
    </p>
  </div>
  <picks.Grid
    table={@table}
    cursor={@cursor}
    label="Ledger by credit"
    class="sheet ledger pin-first"
  >
    view cell(row, field) {
      if field == "label" {
        <span class="line-{row.line.name} of-{row.credit.name}">{row.label}</span>
      } else if month_in(field) is some(month) {
        <ReportedAmount weight={Reported.of(row.months.weights()[month], on_show.in_whole_kg)}/>
      } else {
        <ReportedAmount weight={row.total}/>
      }
    }
    view subtotal(group, field) {
      if group.name != Credit.beans.name {
        <span class="period">{@table.column_for(field)?.label else ""}</span>
      }
    }
  </picks.Grid>
}

view ReportedAmount(weight: Reported) {
  match weight {
    :exact(kg) => <Amount kg={kg}/>
    :whole(0) => <Amount kg={0}/>
    :whole(kilograms) => <span>{thousands(kilograms)}</span>
  }
}
