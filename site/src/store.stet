// The plan, which is saved in the browser, its balance, and which part of it is on show.
import json
import storage
import extra/undo
import widgets/toasts
import ./example { example_plan }
import ./rules/balance { Balance }
import ./rules/plan { Plan }

const plan_key = "cocoa-plan"

var history = undo.History<Plan>.new(max_steps: 200)

// Another tab's change ends the history here, or Undo would erase that tab's work.
live saved = storage.slot(plan_key, example_plan(), on.outside_change: @history.clear())

pub live plan = @saved.value
pub live balance = Balance.of(@plan)
pub live has_save_failed = @saved.has_failed
pub live can_undo = @history.can_undo()
pub live can_redo = @history.can_redo()

// The exact text of each saved plan that couldn't be read.
pub var set_aside = read_set_aside()
live other_tabs = storage.watch(plan_key, on.outside_change: @set_aside = read_set_aside())

pub table Section | label: Str {
  plan            | "Monthly plan"
  opening         | "Opening balance"
  recipes         | "Recipes and yields"
  ledger          | "Ledger"
  overdrafts      | "Overdrawn sales"
}

pub var section = Section.plan
var chosen_year = 0

// How the ledger and its CSV give their weights. It's no part of the plan, so isn't saved or
// undone.
pub var in_whole_kg = false

// The year that the grids show. The one that was chosen may have left the plan since.
pub live year = @chosen_year.clamp(@plan.first_year, @plan.last_year())

// The year that stands in for it counts as chosen, so that adding a year can't move the grids.
task keep_year {
  restart on @year

  @chosen_year = @year
}

pub fn show(wanted: Section) { @section = wanted }
pub fn show_year(wanted: Int) { @chosen_year = wanted }
pub fn show_whole_kg(wanted: Bool) { @in_whole_kg = wanted }

// Every change to the plan goes through here. One that fails leaves the plan as it was. Returns
// false if the plan on show was outdated, which the person has been told.
pub fn change<E>(make_change: fn(edit Plan) fails E) -> ignorable Bool fails E {
  earlier = copy @plan
  var changed = copy earlier
  make_change(edit changed)
  if changed == earlier { return true }
  @history.record(earlier)
  save(changed)
}

pub fn step_back() {
  var earlier = copy @plan
  if @history.undo(edit earlier) { save(earlier) }
}

pub fn step_forward() {
  var later = copy @plan
  if @history.redo(edit later) { save(later) }
}

// A tab that was frozen may have missed another's save. What's done in it then is meant for a plan
// that has gone, so it gets the newest plan instead.
fn save(changed: Plan) -> ignorable Bool {
  shown = copy @plan
  was_current = @saved.change(newest => {
    if newest != shown { return false }
    newest = copy changed
    true
  })

  @set_aside = read_set_aside()
  if not was_current {
    toasts.show(
      "Another tab had changed the plan, so your change wasn't made. This is the newest plan.",
      kind: :error,
    )
  }

  was_current
}

// A text that can't be read stays under the plan's own key until the next save. The slot then
// copies it to "cocoa-plan.unread", with a number after that if it's taken.
fn set_aside_by_key() -> List<(Text, Text)> {
  var found = List<(Text, Text)>()
  for key in Storage.keys(:local) {
    text = Storage.get(:local, key) else continue
    is_in_slot = key == plan_key and json.try_decode<Plan>(text) is none
    if is_in_slot or key.starts_with("{plan_key}.unread") { found.push((key, text)) }
  }

  found
}

fn read_set_aside() -> Set<Text> { Set.of(set_aside_by_key().map(found => found.1)) }

// This goes by the text and not its key, under which another tab may have saved a good plan since.
pub fn discard(unwanted: Str) {
  shown = copy @plan
  for (key, text) in set_aside_by_key() {
    if text != unwanted { continue }
    _ = Storage.set(:local, key, none)

    // An empty slot would go back to the example, so the plan on show takes the text's place.
    if key == plan_key {
      @saved.read_again()
      @saved.set(shown)
    }
  }

  @set_aside = read_set_aside()
}
