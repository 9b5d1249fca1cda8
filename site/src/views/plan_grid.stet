// The monthly grid, in which purchases and planned sales are typed.
import extra/data_table/cells { Cell }
import extra/data_table/clipboard_text
import widgets/toasts
import ../on_show
import ../rules/month { Credit }
import ../store
import ./cell_note { CellNote }
import ./entries
import ./figures { Amount }
import ./month_cells { month_in, year_columns }
import ./named_paste { paste_by_name }
import ./plan_rows { PlanRow, enter, plan_rows }

live rows = plan_rows(store.plan, store.balance, on_show.year)

live columns = year_columns(on_show.year, @rows.map(row => row.months.largest()).max() else 0)

live sheet = entries.sheet(
  @rows,
  row => row.id(),
  @columns,
  can_edit: (row, field) => row.is_typed() and month_in(field) is not none,
  enter: (edit plan, row) => enter(edit plan, row.after, row.fields),
  diverts_pastes_on_names: true,
  on.paste_on_names: paste_named(value),
)

live current_row = @sheet.cursor.cell.map(cell => @rows[cell.line])
live current_month = month_at(@sheet.cursor.cell)

fn month_at(cell: Cell?) -> Size? {
  column = try @columns.get((try cell).column)
  (try store.plan.january_of(on_show.year)) + (try month_in(column.field))
}

// Puts the cursor on a product's sale in one of the plan's months, or else on that month's
// purchase of beans.
pub action go_to(month: Size, product: Size? = none) {
  restart if running

  on_show.choose_section(:plan)
  on_show.choose_year(store.plan.date_of(month).year)
  await next_draw()
  Window.focus(@sheet.cursor.id)
  @sheet.cursor.go_to(Cell {
    line: product.map(position => Credit.all.size + position) else 0,
    column: month % 12 + 1,
  })
}

fn paste_named(text: Str) {
  lines = clipboard_text.read(text)
  var count = 0
  was_saved = store.change(
    (edit plan) => count = paste_by_name(edit plan, @rows, lines)
  ) catch refusal {
    entries.refuse_paste(refusal.reason)
    return
  }

  if was_saved {
    toasts.show("Pasted {count.with_noun("row", "rows")} by name.")
  }
}

pub view PlanGrid() {
  <div class="note-bar">
    <CellNote row={@current_row} month={@current_month}/>
    <entries.EditButton sheet={@sheet}/>
  </div>
  <entries.Grid sheet={@sheet} label="Monthly plan" class="sheet plan pin-first">
    view cell(row, field) { <PlanCell row={row} field={field}/> }
  </entries.Grid>
}

view PlanCell(row: PlanRow, field: Str) {
  if field == "label" {
    <span class="line line-{row.kind.name}">{row.label}</span>
  } else if month_in(field) is some(month) {
    <span class.overdrawn={is_overdrawn(row, month)}>
      <Amount kg={row.months.weights()[month]}/>
    </span>
  } else {
    <Amount kg={row.total}/>
  }
}

fn is_overdrawn(row: PlanRow, month_of_year: Size) -> Bool {
  january = store.plan.january_of(row.year) else return false
  product = store.plan.position_of(row.label) else return false
  row.kind is :sales
    and store.balance.months[january + month_of_year].sales[product].overdrawn() > 0
}
