// The plan, which is saved in the browser, its history and its balance.
import storage
import extra/undo
import widgets/toasts
import ./example { example_plan }
import ./rescue
import ./rules/balance { Balance }
import ./rules/plan { Plan }

const plan_key = "cocoa-plan"

var history = undo.History<Plan>.new(max_steps: 200)

// Another tab's change ends the history here, or Undo would erase that tab's work.
live saved = storage.slot(plan_key, example_plan(), on.outside_change: @history.clear())

pub live plan = @saved.value
pub live balance = Balance.of(@plan)
pub live has_save_failed = @saved.has_failed
pub live can_undo = @history.can_undo()
pub live can_redo = @history.can_redo()

pub live set_aside = rescue.set_aside(@saved, plan_key)

// Every change to the plan goes through here. One that fails leaves the plan as it was. Returns
// false if the plan on show was outdated, which the person has been told.
pub fn change<E>(make_change: fn(edit Plan) fails E) -> ignorable Bool fails E {
  earlier = copy @plan
  var changed = copy earlier
  make_change(edit changed)
  if changed == earlier { return true }
  @history.record(earlier)
  save(changed)
}

pub fn step_back() {
  var earlier = copy @plan
  if @history.undo(edit earlier) { save(earlier) }
}

pub fn step_forward() {
  var later = copy @plan
  if @history.redo(edit later) { save(later) }
}

// A tab that was frozen may have missed another's save. What's done in it then is meant for a plan
// that has gone, so it gets the newest plan instead.
fn save(changed: Plan) -> ignorable Bool {
  shown = copy @plan
  was_current = @saved.change(newest => {
    if newest != shown { return false }
    newest = copy changed
    true
  })

  @set_aside.look_again()
  if not was_current {
    toasts.show(
      "Another tab had changed the plan, so your change wasn't made. This is the newest plan.",
      kind: :error,
    )
  }

  was_current
}
