// The products, their recipes, and the order in which they're served.
import browser
import icons { Icon }
import extra/data_table
import extra/data_table/cells { Cell }
import widgets/toasts
import ../on_show
import ../rules/amounts { Share }
import ../rules/sales { Recipe }
import ../store
import ../wording { percent }
import ./entries
import ./figures { Amount, number_column }
import ./recipe_rows { RecipeRow, enter }

live columns = [
  data_table.column("name", "Product", sortable: false, width: 176),
  number_column("ground", "Ground cocoa", 104),
  number_column("butter", "Cocoa butter", 104),
  number_column("powder", "Cocoa powder", 104),
  number_column("beans", "Beans per 100 kg", 128),
  number_column("spare_powder", "Powder to spare", 128),
]

live rows = store.plan.products.map(product => RecipeRow.of(product, store.plan.terms.yields))

live sheet = entries.sheet(
  @rows,
  row => row.name,
  @columns,
  can_edit: (_, field) => field is not "beans" | "spare_powder",
  enter: (edit plan, row) => enter(edit plan, store.plan, row.before, row.after),
)

const plain_dark = Recipe { ground: 60, butter: 10 }

// Adds a product, and opens its name to be typed over.
pub action add_product() {
  skip if running

  if not store.change((edit plan) => plan.add_product(plan.unused_name(), plain_dark)) { return }
  on_show.choose_section(:recipes)
  await next_draw()

  // A refused entry may still be open, and makes way for this one.
  @sheet.cursor.cancel()
  @sheet.cursor.go_to(Cell { line: @rows.size - 1, column: 0 })
  @sheet.open()
}

// The cursor is sent along, since by itself it follows only a name that it was put on.
action move(current: Cell, line: Size) {
  restart if running

  box = document.query_selector(".recipes") else panic("the buttons are drawn with their grid")
  top = box.get_bounding_client_rect().top
  if not store.change((edit plan) => plan.swap_products(current.line, line)) { return }
  @sheet.cursor.go_to(Cell { ..current, line })

  // That scrolls the page to the product, which would take the button from under the pointer.
  await next_draw()
  window.scroll_by(0.0, box.get_bounding_client_rect().top - top)
}

fn remove(product: Size) {
  name = copy store.plan.products[product].name
  if not store.change((edit plan) => plan.remove_product(product)) { return }
  toasts.show("Removed {name} and its sales. Undo brings them back.")
}

pub view Recipes() {
  <section aria-label="Recipes">
    <h2>"Recipes"</h2>
    <p class="hint">
      "Type each ingredient's share of the product's weight. "
      "When credit is short, the products at the top are served first."
    </p>
    <Buttons/>
    <entries.Grid
      sheet={@sheet}
      label="Recipes by product"
      empty="There are no products yet."
      class="sheet recipes pin-first"
    >
      view cell(row, field) { <RecipeCell row={row} field={field}/> }
    </entries.Grid>
  </section>
}

view Buttons() {
  <div class="row">
    <button class="small" disabled={not store.plan.can_add_product()} on.click={add_product()}>
      <Icon name={icons.plus}/>"Add a product"
    </button>
    if @sheet.cursor.cell is some(current) and @rows.get(current.line) is some(row) {
      at = current.line
      <entries.EditButton sheet={@sheet} is_always_enabled={true}/>
      <button class="small ghost end" disabled={at == 0} on.click={move(current, at - 1)}>
        <Icon name={icons.arrow_up}/>"Move up"
      </button>
      <button class="small ghost" disabled={at == @rows.size - 1} on.click={move(current, at + 1)}>
        <Icon name={icons.arrow_down}/>"Move down"
      </button>
      // After a removal this is a new button, which the rest of a double click can't press.
      <button key={@rows.size} class="small ghost remove" on.click={remove(at)}>
        <Icon name={icons.trash_2}/><span>"Remove {row.name}"</span>
      </button>
    }
  </div>
}

view RecipeCell(row: RecipeRow, field: Str) {
  match field {
    "name" => "{row.name}"
    "ground" => <Ingredient share={row.recipe().ground}/>
    "butter" => <Ingredient share={row.recipe().butter}/>
    "powder" => <Ingredient share={row.recipe().powder}/>
    "beans" => <span class="result"><Amount kg={row.beans}/></span>
    else => <span class="result"><Amount kg={row.spare_powder}/></span>
  }
}

view Ingredient(share: Share) {
  if share == 0 { <span class="faint">"–"</span> } else { {percent(share)} }
}
