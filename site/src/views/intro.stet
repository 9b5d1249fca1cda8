// A line under the masthead that says what the page is for, and whose plan is on show.
import ../example { example_plan }
import ../store
import ./files
import ./recipes

const untouched = example_plan()

pub view Intro() {
  <p class="intro">
    "How much chocolate may carry the certified claim, month by month? "
    if store.has_save_failed {
      <b class="danger">"This browser isn't saving your plan, so download it."</b>
    } else if store.plan == untouched {
      "This is a made-up chocolatier. Type over its figures, or "
      <button class="link" on.click={files.start_blank()}>"start a blank plan"</button>"."
    } else if store.plan.products.is_empty() {
      "Type your purchases in the grid, and "
      <button class="link" on.click={recipes.add_product()}>"add your first product"</button>"."
    } else {
      "Your plan is saved in this browser as you type."
    }
  </p>
}
