// The rows of the grid of recipes.
import fields
import unicode
import ../rules/amounts { Kg, Share, output_of }
import ../rules/plan { Name, Plan, Product }
import ../rules/processing { Cocoa, Yields, work_for }
import ../rules/sales { Recipe }
import ../wording
import ./refusal { Refusal }

// An ingredient's share in a cell. An empty cell is 0%.
pub data Portion { share: Share }

pub Portion is Shown, FromText {
  misfit = "must be a percentage from 0 to 100, with one decimal at most"

  fn text(self) -> Text { wording.without_zero("{@share}") }
  fn read(text: Str) -> Portion? {
    Portion { share: try Share.of(try wording.read_percent(text)) }
  }
}

// `beans` and `spare_powder` are what 100 kg of the product take and leave, if it's made by itself.
pub data RecipeRow {
  name: Name,
  ground: Portion?,
  butter: Portion?,
  powder: Portion?,
  beans: Kg,
  spare_powder: Kg,
}
  where 0 < share_in(ground) + share_in(butter) + share_in(powder) <= 100,
    "A recipe needs some cocoa, and at most 100% in all."

pub RecipeRow is fields.Fields

fn share_in(cell: Portion?) -> Share { cell?.share else 0 }

fn cell_for(share: Share) -> Portion? {
  if share == 0 { none } else { Portion { share } }
}

pub fn RecipeRow.of(product: Product, yields: Yields) -> RecipeRow {
  recipe = product.recipe
  content = recipe.content(100)
  work = work_for(content, Cocoa {}, yields)
  RecipeRow {
    name: product.name,
    ground: cell_for(recipe.ground),
    butter: cell_for(recipe.butter),
    powder: cell_for(recipe.powder),
    beans: work.to_roast,
    spare_powder: output_of(work.to_press, yields.powder) - content.powder,
  }
}

pub fn RecipeRow.recipe(self) -> Recipe {
  Recipe { ground: share_in(@ground), butter: share_in(@butter), powder: share_in(@powder) }
}

// Puts an edited row in the plan, unless another tab has removed its product. `earlier` is the plan
// before any row of the same paste, so a name that one of them gives up can't go to other sales.
pub fn enter(edit plan: Plan, earlier: Plan, before: RecipeRow, after: RecipeRow) {
  product = plan.position_of(before.name) else return
  if after.name != before.name {
    name = Name.of(unicode.trim(after.name)) else panic("the grid refuses a blank name")
    others = earlier.products.filter(other => other.name != before.name)
    was_taken = others.any(other => unicode.trim(other.name) == name)
    if was_taken or not plan.rename_product(product, name) {
      fail Refusal { reason: "There's already a product called {name}" }
    }
  }

  if after.recipe() == before.recipe() { return }
  if plan.products[product].recipe != before.recipe() {
    fail Refusal { reason: "The recipe for {before.name} changed while you typed" }
  }

  plan.set_recipe(product, after.recipe())
}
