// The plan, which is saved in the browser, and its balance.
import storage
import ./example { example_plan }
import ./rules/balance { Balance }
import ./rules/plan { Plan }

live saved = storage.slot("cocoa-plan", example_plan())

pub live plan = @saved.value
pub live balance = Balance.of(@plan)

var chosen_year = 0

// The year that the grids show. The one that was chosen may have left the plan since.
pub live year = @chosen_year.clamp(@plan.first_year, @plan.last_year())

pub fn show_year(wanted: Int) { @chosen_year = wanted }

// Every change to the plan goes through here.
pub fn change(make_change: fn(edit Plan)) {
  var changed = copy @plan
  make_change(edit changed)
  if changed != @plan { @saved.set(changed) }
}
