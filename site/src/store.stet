// The plan, which is saved in the browser, its balance, and which part of it is on show.
import storage
import extra/undo
import ./example { example_plan }
import ./rules/balance { Balance }
import ./rules/plan { Plan }

var history = undo.History<Plan>.new(max_steps: 200)

// Another tab's change ends the history here, or Undo would erase that tab's work.
live saved = storage.slot("cocoa-plan", example_plan(), on.outside_change: @history.clear())

pub live plan = @saved.value
pub live balance = Balance.of(@plan)
pub live is_unreadable = @saved.is_unreadable
pub live has_save_failed = @saved.has_failed
pub live can_undo = @history.can_undo()
pub live can_redo = @history.can_redo()

pub table Section | label: Str {
  plan            | "Monthly plan"
  recipes         | "Recipes and yields"
  ledger          | "Ledger"
  overdrafts      | "Overdrawn sales"
}

pub var section = Section.plan
var chosen_year = 0

// The year that the grids show. The one that was chosen may have left the plan since.
pub live year = @chosen_year.clamp(@plan.first_year, @plan.last_year())

pub fn show(wanted: Section) { @section = wanted }
pub fn show_year(wanted: Int) { @chosen_year = wanted }

// Every change to the plan goes through here. One that fails leaves the plan as it was.
pub fn change<E>(make_change: fn(edit Plan) fails E) fails E {
  var changed = copy @plan
  make_change(edit changed)
  if changed == @plan { return }
  @history.record(copy @plan)
  @saved.set(changed)
}

pub fn step_back() {
  var earlier = copy @plan
  if @history.undo(edit earlier) { @saved.set(earlier) }
}

pub fn step_forward() {
  var later = copy @plan
  if @history.redo(edit later) { @saved.set(later) }
}
