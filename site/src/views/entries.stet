// What becomes of an entry in a grid when it's left.
import browser
import fields
import extra/data_table/grid
import widgets/toasts
import ../store

pub helper entry<T: fields.Fields + Owned + Copy>(cursor: grid.cursor<T>) {
  // Left and Right leave an entry that was begun by typing, and move within any other.
  var is_typed_over = false

  // Keys and pastes are captured, so that the cell's field doesn't get them first.
  pub fn attach(sheet: HTMLElement) {
    sheet.on_keydown(event => press(event), capture: true)
    window.on_dblclick(_ => if cursor.editing is none { @is_typed_over = false }, capture: true)
    sheet.on_paste(event => take_cells(event, event.clipboard_data), capture: true)
    sheet.on_drop(event => take_cells(event, event.data_transfer), capture: true)

    // A swipe picks no cell, and is known by the browser's taking the finger over.
    sheet.on_pointercancel(_ => keep())
  }

  pub fn open() {
    @is_typed_over = false
    _ = cursor.begin()
  }

  fn keep() -> ignorable Bool {
    was_kept = cursor.editing is not none and cursor.keep()
    if was_kept { Window.focus(cursor.id) }
    was_kept
  }

  fn press(event: KeyboardEvent) {
    if cursor.editing is none {
      @is_typed_over = event.key is not "Enter" | "F2"
    } else if not event.is_composing {
      match event.key {
        "ArrowUp" | "ArrowDown" | "PageUp" | "PageDown" => keep_and_move(event)
        "ArrowLeft" | "ArrowRight" if @is_typed_over => keep_and_move(event)
        else => {}
      }
    }
  }

  fn keep_and_move(event: KeyboardEvent) {
    event.stop_propagation()
    event.prevent_default()
    if not keep() { return }
    _ = cursor.press(KeyEvent {
      key: event.key,
      shift: event.shift_key,
      ctrl: event.ctrl_key,
      meta: event.meta_key,
      target_is_self: true,
    })
  }

  // The field would join the cells with spaces, which also mark thousands.
  fn take_cells(event: Event, data: DataTransfer?) {
    text = data?.get_data("text/plain") else return
    if cursor.editing is none or not has_several_cells(text) { return }
    event.stop_propagation()
    event.prevent_default()
    cursor.cancel()
    cursor.paste(TextEvent { text })
  }

  // Closes the entry once its cell is off the screen, so that it can't follow into another year's.
  // The grid's own line about it has gone too, so a toast says that it wasn't kept.
  task drop_when_left {
    restart on store.section, store.year

    left = cursor.editing else return
    toasts.show("“{left.text}” wasn't kept.", kind: :error)
    cursor.cancel()
  }
}

// A spreadsheet ends even a single cell with a line end.
fn has_several_cells(text: Str) -> Bool {
  lines = text.replace("\r\n", "\n").replace("\r", "\n")
  text.has('\t') or (lines.strip_suffix("\n") else lines).has('\n')
}
