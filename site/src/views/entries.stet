// What happens to a grid's refused entry, which stays open until it's put right.
import fields
import extra/data_table/grid
import widgets/toasts
import ../store

// Closes the entry once its cell is off the screen, so that it can't follow into another year's.
// The grid's own line about it has gone too, so a toast says that it wasn't kept.
pub helper drop_when_left<T: fields.Fields + Owned + Copy>(cursor: grid.cursor<T>) {
  task drop_entry {
    restart on store.section, store.year

    entry = cursor.editing else return
    toasts.show("“{entry.text}” wasn't kept.", kind: :error)
    cursor.cancel()
  }
}
