// How an entry in a grid is opened, and what becomes of it. However it's left, short of cancelling
// it, it's either in force or the page says that it wasn't kept.
import browser
import fields
import extra/data_table { Column }
import extra/data_table/grid { Editing }
import widgets/toasts
import ../on_show
import ../rules/plan { Plan }
import ../store
import ./picks
import ./refusal { Refusal }

// A grid that takes entries.
// - `enter` puts one edited row in the plan. If it refuses a row, none of that edit is kept.
// - A paste lands by position. But with `diverts_pastes_on_names`, one that begins in the first
//   column never reaches the grid, and `on.paste_on_names` gets its text.
pub helper sheet<T: fields.Fields + Owned + Copy + Equal>(
  rows: List<T>,
  id_of: fn(T) -> Text,
  columns: [Column],
  can_edit: fn(T, Text) -> Bool,
  enter: fn(edit Plan, grid.Edit<T>) fails Refusal,
  diverts_pastes_on_names: Bool = false,
  on.paste_on_names: Text,
) {
  pub live table = data_table.table(rows, id_of, columns, is_paged: false)
  pub live cursor = grid.cursor(@table, can_edit: can_edit, on.edit: save(value))

  pub live can_edit_current = @cursor.cell is some(current)
    and rows.get(current.line) is some(row)
    and columns.get(current.column) is some(column)
    and can_edit(row, column.field)

  // Left and Right leave an entry that was begun by typing, and move within any other.
  var is_typed_over = false

  // The entry that's open, unless it has just been saved or cancelled.
  var pending: Editing<T>? = none

  // Keys and pastes are captured, so that the cell's field doesn't get them first.
  pub fn attach(element: HTMLElement) {
    element.on_keydown(event => press(event), capture: true)
    element.on_paste(event => take_cells(event, event.clipboard_data), capture: true)
    element.on_paste(event => divert_from_names(event), capture: true)
    element.on_drop(event => take_cells(event, event.data_transfer), capture: true)

    // The grid opens a cell by itself at a double click, unless that strays from the cell.
    element.on_dblclick(_ => if @cursor.editing is none { @is_typed_over = false }, capture: true)

    // A swipe picks no cell, and is known by the browser's taking the finger over.
    element.on_pointercancel(_ => keep())

    // Keys that went to the grid would replace a refused entry, or change its cell behind it.
    element.on_focusin(_ => if @cursor.editing is not none { Window.focus(@cursor.editor_id) })
  }

  // Opens the current cell, or goes back to the entry that's open.
  pub fn open() {
    if @cursor.editing is not none { return Window.focus(@cursor.editor_id) }
    @is_typed_over = false
    _ = @cursor.begin()
  }

  fn save(edits: [grid.Edit<T>]) {
    was_saved = store.change(
      (edit plan) => for each in edits { enter(edit plan, each) }
    ) catch refusal {
      toasts.show("{refusal.reason}, so your entry wasn't kept.", kind: :error)
      false
    }

    @pending = none

    // The grid has already said that the cells were changed, and this takes that back.
    if not was_saved { @cursor.cancel() }
  }

  fn keep() -> ignorable Bool {
    was_kept = @cursor.editing is not none and @cursor.keep()
    if was_kept { Window.focus(@cursor.id) }
    was_kept
  }

  fn press(event: KeyboardEvent) {
    if @cursor.editing is none {
      @is_typed_over = event.key is not "Enter" | "F2"
    } else if not event.is_composing {
      match event.key {
        "ArrowUp" | "ArrowDown" | "PageUp" | "PageDown" => keep_and_move(event)
        "ArrowLeft" | "ArrowRight" if @is_typed_over => keep_and_move(event)
        "Escape" => @pending = none
        else => {}
      }
    }
  }

  fn keep_and_move(event: KeyboardEvent) {
    event.stop_propagation()
    event.prevent_default()
    if not keep() { return }
    _ = @cursor.press(KeyEvent {
      key: event.key,
      shift: event.shift_key,
      ctrl: event.ctrl_key,
      meta: event.meta_key,
      target_is_self: true,
    })
  }

  // The field would join the cells with spaces, which also mark thousands.
  fn take_cells(event: Event, data: DataTransfer?) {
    text = data?.get_data("text/plain") else return
    if @cursor.editing is none or not has_several_cells(text) { return }
    event.stop_propagation()
    event.prevent_default()
    @pending = none
    @cursor.cancel()
    @cursor.paste(TextEvent { text })
  }

  fn divert_from_names(event: ClipboardEvent) {
    if not diverts_pastes_on_names or @cursor.editing is not none or @cursor.block?.left != 0 {
      return
    }

    event.stop_propagation()
    event.prevent_default()

    // This clears the grid's line, which is about an earlier change.
    @cursor.cancel()
    on.paste_on_names(event.clipboard_data?.get_data("text/plain") else "")
  }

  // Closes the entry once its cell is off the screen, so that it can't follow into another year's.
  task drop_when_left {
    restart on on_show.section, on_show.year

    if @cursor.editing is not none { @cursor.cancel() }
  }

  // The grid's own line isn't enough, since the next key or click clears it. Nor does it tell of an
  // entry that it takes for no change, though its cell was changed while it was open.
  task report_loss {
    restart on @cursor.editing

    left = replace(edit @pending, @cursor.editing) else return
    is_open =
      @cursor.editing is some(now) and now.row_id == left.row_id and now.column == left.column
    if not is_open and not is_in_force(left) { say_not_kept("“{left.text}” wasn't kept.") }
  }

  // Whether the row that's on show would read the same with the entry in it.
  fn is_in_force(left: Editing<T>) -> Bool {
    row = @table.page.first_where(row => row.id == left.row_id) else return false
    var texts = Map.of(fields.values(row.record), field => (field.name, field.text))
    shown = fields.read<T>(texts) else return false
    texts[left.column.field] = left.text
    fields.read<T>(texts) == shown
  }

  task keep_on_unload {
    run while @cursor.editing is not none

    window.on_beforeunload(event => {
      if @cursor.editing?.problem is none and not keep() { event.prevent_default() }
    })
  }
}

pub view Grid<T: fields.Fields + Owned + Copy + Equal>(
  sheet: sheet<T>,
  label: Str,
  empty: Str = "",
  cell: view(T, Text),
  ...div,
) {
  <picks.Grid
    table={sheet.table}
    cursor={sheet.cursor}
    label={label}
    empty={empty}
    cell={cell}
    on.mount={sheet.attach(element)}
    on.stray_double_click={sheet.open()}
    ...
  />
}

// A touch screen has no key that opens a cell. If the button `is_always_enabled`, it does nothing
// on a cell that takes no entries.
pub view EditButton<T: fields.Fields + Owned + Copy + Equal>(
  sheet: sheet<T>,
  is_always_enabled: Bool = false,
) {
  <button
    class="small touch-only"
    disabled={not (is_always_enabled or sheet.can_edit_current)}
    on.click={sheet.open()}
  >
    "Edit"
  </button>
}

// A spreadsheet ends even a single cell with a line end.
fn has_several_cells(text: Str) -> Bool {
  lines = text.replace("\r\n", "\n").replace("\r", "\n")
  text.has('\t') or (lines.strip_suffix("\n") else lines).has('\n')
}

pub fn refuse_paste(reason: Str) {
  toasts.show("Nothing was pasted. {reason}", kind: :error, duration: 10s)
}

// Another tab's change can end an entry here, so the message waits until this tab is looked at.
pub action say_not_kept(message: Text) {
  overlap if running

  while not Window.is_visible() { await Window.wait_for(["visibilitychange"]) }
  toasts.show(message, kind: :error)
}
