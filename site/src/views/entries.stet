// What becomes of an entry in a grid. However it's left, short of cancelling it, it's either in
// force or the page says that it wasn't kept.
import browser
import fields
import extra/data_table
import extra/data_table/grid { Editing }
import widgets/toasts
import ../store

pub helper entry<T: fields.Fields + Owned + Copy + Equal>(
  table: data_table.table<T>,
  cursor: grid.cursor<T>,
) {
  // Left and Right leave an entry that was begun by typing, and move within any other.
  var is_typed_over = false

  // The entry that's open, unless it has just been saved or cancelled.
  var pending: Editing<T>? = none

  // Keys and pastes are captured, so that the cell's field doesn't get them first.
  pub fn attach(sheet: HTMLElement) {
    sheet.on_keydown(event => press(event), capture: true)
    window.on_dblclick(_ => if cursor.editing is none { @is_typed_over = false }, capture: true)
    sheet.on_paste(event => take_cells(event, event.clipboard_data), capture: true)
    sheet.on_drop(event => take_cells(event, event.data_transfer), capture: true)

    // A swipe picks no cell, and is known by the browser's taking the finger over.
    sheet.on_pointercancel(_ => keep())

    // Keys that went to the grid would replace a refused entry, or change its cell behind it.
    sheet.on_focusin(_ => if cursor.editing is not none { Window.focus(cursor.editor_id) })
  }

  // Opens the current cell, or goes back to the entry that's open.
  pub fn open() {
    if cursor.editing is not none { return Window.focus(cursor.editor_id) }
    @is_typed_over = false
    _ = cursor.begin()
  }

  // Call this after each of the grid's edits, having told the person if it wasn't saved.
  pub fn settle(was_saved: Bool) {
    @pending = none

    // The grid has already said that the cells were changed, and this takes that back.
    if not was_saved { cursor.cancel() }
  }

  fn keep() -> ignorable Bool {
    was_kept = cursor.editing is not none and cursor.keep()
    if was_kept { Window.focus(cursor.id) }
    was_kept
  }

  fn press(event: KeyboardEvent) {
    if cursor.editing is none {
      @is_typed_over = event.key is not "Enter" | "F2"
    } else if not event.is_composing {
      match event.key {
        "ArrowUp" | "ArrowDown" | "PageUp" | "PageDown" => keep_and_move(event)
        "ArrowLeft" | "ArrowRight" if @is_typed_over => keep_and_move(event)
        "Escape" => @pending = none
        else => {}
      }
    }
  }

  fn keep_and_move(event: KeyboardEvent) {
    event.stop_propagation()
    event.prevent_default()
    if not keep() { return }
    _ = cursor.press(KeyEvent {
      key: event.key,
      shift: event.shift_key,
      ctrl: event.ctrl_key,
      meta: event.meta_key,
      target_is_self: true,
    })
  }

  // The field would join the cells with spaces, which also mark thousands.
  fn take_cells(event: Event, data: DataTransfer?) {
    text = data?.get_data("text/plain") else return
    if cursor.editing is none or not has_several_cells(text) { return }
    event.stop_propagation()
    event.prevent_default()
    @pending = none
    cursor.cancel()
    cursor.paste(TextEvent { text })
  }

  // Closes the entry once its cell is off the screen, so that it can't follow into another year's.
  task drop_when_left {
    restart on store.section, store.year

    if cursor.editing is not none { cursor.cancel() }
  }

  // The grid's own line isn't enough, since the next key or click clears it. Nor does it tell of an
  // entry that it takes for no change, though its cell was changed while it was open.
  task report_loss {
    restart on cursor.editing

    left = replace(edit @pending, cursor.editing) else return
    is_open =
      cursor.editing is some(now) and now.row_id == left.row_id and now.column == left.column
    if not is_open and not is_in_force(left) { say_not_kept("“{left.text}” wasn't kept.") }
  }

  // Whether the row that's on show would read the same with the entry in it.
  fn is_in_force(left: Editing<T>) -> Bool {
    row = table.page.first_where(row => row.id == left.row_id) else return false
    var texts = Map.of(fields.values(row.record), field => (field.name, field.text))
    shown = fields.read<T>(texts) else return false
    texts[left.column.field] = left.text
    fields.read<T>(texts) == shown
  }

  task keep_on_unload {
    run while cursor.editing is not none

    window.on_beforeunload(event => {
      if cursor.editing?.problem is none and not keep() { event.prevent_default() }
    })
  }
}

// A spreadsheet ends even a single cell with a line end.
fn has_several_cells(text: Str) -> Bool {
  lines = text.replace("\r\n", "\n").replace("\r", "\n")
  text.has('\t') or (lines.strip_suffix("\n") else lines).has('\n')
}

// Another tab's change can end an entry here, so the message waits until this tab is looked at.
pub action say_not_kept(message: Text) {
  overlap if running

  while not Window.is_visible() { await Window.wait_for(["visibilitychange"]) }
  toasts.show(message, kind: :error)
}
