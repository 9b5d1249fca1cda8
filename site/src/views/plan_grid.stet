// The monthly grid, in which purchases and planned sales are typed.
import browser
import extra/data_table
import extra/data_table/cells { Cell }
import extra/data_table/clipboard_text
import extra/data_table/grid
import widgets/toasts
import ../rules/month { Credit }
import ../store
import ./cell_note { CellNote }
import ./entries
import ./figures { Amount }
import ./month_cells { month_in, year_columns }
import ./named_paste { paste_by_name }
import ./picks
import ./plan_rows { PlanRow, enter, plan_rows }

live rows = plan_rows(store.plan, store.balance, store.year)

live columns = year_columns(store.year, @rows.map(row => row.months.largest()).max() else 0)

live table = data_table.table(@rows, row => row.id(), @columns, is_paged: false)

live cursor = grid.cursor(
  @table,
  can_edit: (row, field) => row.is_typed() and month_in(field) is not none,
  on.edit: save(value),
)

live entry = entries.entry(@table, @cursor)
live current_row = @cursor.cell.map(cell => @rows[cell.line])
live current_month = month_at(@cursor.cell)

fn save(edits: [grid.Edit<PlanRow>]) {
  was_saved =
    store.change((edit plan) => for each in edits { enter(edit plan, each.after, each.fields) })
  @entry.settle(was_saved)
}

fn month_at(cell: Cell?) -> Size? {
  column = try @columns.get((try cell).column)
  (try store.plan.january_of(store.year)) + (try month_in(column.field))
}

// Puts the cursor on a product's sale in one of the plan's months, or else on that month's
// purchase of beans.
pub action go_to(month: Size, product: Size? = none) {
  restart if running

  store.show(:plan)
  store.show_year(store.plan.date_of(month).year)
  await next_draw()
  Window.focus(@cursor.id)
  @cursor.go_to(Cell {
    line: product.map(position => Credit.all.size + position) else 0,
    column: month % 12 + 1,
  })
}

// The grid would lay any paste down by position, so one that begins in the names never reaches it.
fn take_named_paste(event: ClipboardEvent) {
  if @cursor.editing is not none or @cursor.block?.left != 0 { return }
  event.stop_propagation()
  event.prevent_default()

  // This clears the grid's line, which is about an earlier change.
  @cursor.cancel()
  lines = clipboard_text.read(event.clipboard_data?.get_data("text/plain") else "")
  var count = 0
  was_saved = store.change(
    (edit plan) => count = paste_by_name(edit plan, @rows, lines)
  ) catch refusal {
    toasts.show("Nothing was pasted. {refusal.reason}", kind: :error, duration: 10s)
    return
  }

  if was_saved {
    toasts.show("Pasted {count.with_noun("row", "rows")} by name.")
  }
}

pub view PlanGrid() {
  <div class="note-bar">
    <CellNote row={@current_row} month={@current_month}/>
    <button
      class="small touch-only"
      disabled={@current_month is none or @current_row?.is_typed() != true}
      on.click={@entry.open()}
    >
      "Edit"
    </button>
  </div>
  <picks.Grid
    table={@table}
    cursor={@cursor}
    label="Monthly plan"
    class="sheet plan pin-first"
    on.mount={
      @entry.attach(element)
      element.on_paste(event => take_named_paste(event), capture: true)
    }
  >
    view cell(row, field) { <PlanCell row={row} field={field}/> }
  </picks.Grid>
}

view PlanCell(row: PlanRow, field: Str) {
  if field == "label" {
    <span class="line line-{row.kind.name}">{row.label}</span>
  } else if month_in(field) is some(month) {
    <span class.overdrawn={is_overdrawn(row, month)}>
      <Amount kg={row.months.weights()[month]}/>
    </span>
  } else {
    <Amount kg={row.total}/>
  }
}

fn is_overdrawn(row: PlanRow, month_of_year: Size) -> Bool {
  january = store.plan.january_of(row.year) else return false
  product = store.plan.position_of(row.label) else return false
  row.kind is :sales
    and store.balance.months[january + month_of_year].sales[product].overdrawn() > 0
}
