// The grid in which the credit that the plan starts with is typed.
import extra/data_table
import ../rules/month { Credit }
import ../store
import ../wording { credits, long_month }
import ./entries
import ./figures { Amount, number_column }
import ./opening_rows { OpeningRow, enter, opening_rows }

live rows = opening_rows(store.plan)

live columns = [data_table.column("date", "Bought in", sortable: false, width: 144)]
  + Credit.all.map(credit => number_column(credit.name, credit.label, 120))
  + [data_table.column("last", "Last month of life", sortable: false, width: 224)]

live sheet = entries.sheet(
  @rows,
  row => "{row.date}",
  @columns,
  can_edit: (_, field) => Credit.from_name(field) is not none,
  enter: (edit plan, row) => enter(edit plan, row.after, row.fields),
  // The grid would ignore the pasted months, and lay their weights down beside others.
  diverts_pastes_on_names: true,
  on.paste_on_names: entries.refuse_paste(
    "Copy the weights without their months, and paste them under a credit."
  ),
)

pub view OpeningGrid() {
  live counting = credits(credit => store.balance.months[0].account(credit).total.opening)
  live expired =
    credits(credit => @rows.filter(row => row.is_expired).sum(row => row.weight_of(credit)))

  <div class="sides">
    <section>
      <h2>"Credit from before the plan"</h2>
      <div class="note-bar">
        <p class="hint">
          "Type your certifier's balance in kilograms, by month of purchase, for any of the 120 months before the plan."
        </p>
        <entries.EditButton sheet={@sheet}/>
      </div>
      <entries.Grid sheet={@sheet} label="Opening balance by month" class="sheet opening pin-first">
        view cell(row, field) { <OpeningCell row={row} field={field}/> }
      </entries.Grid>
    </section>
    <section class="opening-total" aria-live="polite">
      <h2>"What counts"</h2>
      <p>"{long_month(store.plan.date_of(0))} opens with {@counting else "no credit"}."</p>
      if @expired is some(weights) {
        <p>"Expired before the plan, and not counted: {weights}."</p>
      }
    </section>
  </div>
}

view OpeningCell(row: OpeningRow, field: Str) {
  if Credit.from_name(field) is some(credit) {
    weight = row.weight_of(credit)
    <span class.lapsed={row.is_expired and weight > 0}><Amount kg={weight}/></span>
  } else if field == "date" {
    "{long_month(row.date)}"
  } else {
    <span class="last" class.faint={row.is_empty()}>{long_month(row.last)}</span>
    if row.is_expired and not row.is_empty() { " "<span class="badge warning">"Expired"</span> }
  }
}
