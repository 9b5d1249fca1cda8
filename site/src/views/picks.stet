// Which cell of a grid the pointer picks. A press can move the grid under the pointer, as when the
// entry that it keeps widens the columns, so this goes by the cell where the press began.
import browser
import fields
import extra/data_table
import extra/data_table/cells { Cell }
import extra/data_table/grid

// How many pixels a hand may slip during a click.
const slack = 4.0

data Press { x: F64, y: F64, is_drag: Bool = false }

pub view Grid<T: fields.Fields + Owned + Copy>(
  table: data_table.table<T>,
  cursor: grid.cursor<T>,
  label: Str,
  empty: Str = "",
  cell: view(T, Text),
  subtotal: view(data_table.Group, Text),
  on.stray_double_click,
  ...div,
) {
  // Where the button went down, while it's held after a press on a cell.
  var held: Press? = none

  // The cells of the latest press and the one before it. A press anywhere else has none.
  var latest: Cell? = none, earlier: Cell? = none

  // The pointer in an open entry is the field's own business.
  fn cell_at(event: Event) -> Cell? {
    target = try event.target?.as<HTMLElement>()
    if target.matches("input") { return none }
    id = try target.closest("td")?.id
    for line in 0..cursor.lines.size {
      for column in 0..table.visible_columns.size {
        if cursor.id_of(Cell { line, column }) == id { return Cell { line, column } }
      }
    }

    none
  }

  fn press(event: browser.PointerEvent) {
    (@earlier, @latest) = (@latest, cell_at(event))
    can_drag = @latest is not none and event.button == 0 and event.pointer_type != "touch"
    @held = if can_drag { Press { x: event.client_x, y: event.client_y } } else { none }
  }

  fn drag(event: browser.PointerEvent) {
    if event.buttons == 0 { @held = none }
    start = @held else return
    distance = max((event.client_x - start.x).abs(), (event.client_y - start.y).abs())
    if not start.is_drag and distance <= slack { return }
    @held = Press { ..start, is_drag: true }
    if cell_at(event) is some(reached) and reached != cursor.cell {
      cursor.go_to(reached, extend: true)
    }
  }

  // The second half of a double click may land on another cell, or outside the grid. It does
  // nothing there, and counts as a double click on the current cell, which the first half picked.
  fn stay_on_first(event: MouseEvent) {
    if event.detail != 2 or @earlier is none or @latest == @earlier { return }
    event.stop_propagation()
    event.prevent_default()
    if event.type == "dblclick" { on.stray_double_click() }
  }

  task follow_pointer {
    document.on_pointerdown(event => press(event), capture: true)
    document.on_pointermove(event => drag(event))
    document.on_pointerover(event => drag(event))
    document.on_mousedown(event => stay_on_first(event), capture: true)
    document.on_click(event => stay_on_first(event), capture: true)
    document.on_dblclick(event => stay_on_first(event), capture: true)
  }

  // The grid's own drag is ended as it begins. It would follow any cell that slides under the
  // pointer, and after a tap it would go on to the next touch, which drops an open entry.
  <grid.Grid
    table={table}
    cursor={cursor}
    label={label}
    empty={empty}
    cell={cell}
    subtotal={subtotal}
    style.--names-width="{table.visible_columns.first()?.width else 0}px"
    on.mousedown={cursor.end_drag()}
    ...
  />
}
