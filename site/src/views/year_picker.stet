// Chooses the year that the grids show, and which years the plan covers.
import icons { Icon }
import widgets/menus { Menu, MenuItem }
import widgets/toasts
import ../on_show
import ../rules/plan { Purchase, max_entry }
import ../rules/years { with_year_before, without_first_year }
import ../store
import ../wording { credits, kg, long_month }

pub view YearPicker() {
  live first = store.plan.first_year
  live last = store.plan.last_year()

  <div class="row years">
    <div class="segmented" role="group" aria-label="Year">
      for year in store.plan.years() {
        <button aria-pressed={year == on_show.year} on.click={on_show.choose_year(year)}>
          "{year}"
        </button>
      }
    </div>
    <Menu class="ghost icon" aria-label="Add or remove a year" data-tip="Add or remove a year">
      view label() { <Icon name={icons.calendar_plus}/> }
      <MenuItem disabled={not store.plan.can_add_year_before()} on.click={add_before()}>
        "Add {@first - 1}"
      </MenuItem>
      <MenuItem disabled={not store.plan.can_add_year_after()} on.click={add_after()}>
        "Add {@last + 1}"
      </MenuItem>
      if @first < @last {
        <hr/>
        <MenuItem on.click={remove_first()}>"Remove {@first}"</MenuItem>
        <MenuItem on.click={remove_last()}>"Remove {@last}"</MenuItem>
      }
    </Menu>
  </div>
}

fn add_before() {
  if not store.change((edit plan) => plan = with_year_before(plan)) { return }
  year = store.plan.first_year
  on_show.choose_year(year)
  moved = match in_words(store.plan.purchases[..12]) {
    some(weights) => "Its opening entries are now its purchases: {weights}."
    none => "No opening entry was dated in it."
  }

  toasts.show("Added {year}. {moved} Undo takes it away.", duration: 10s)
}

fn add_after() {
  if not store.change((edit plan) => plan.add_year_after()) { return }
  on_show.choose_year(store.plan.last_year())
}

fn remove_first() {
  year = store.plan.first_year
  was_saved = store.change((edit plan) => plan = without_first_year(plan)) catch excess {
    toasts.show(
      "{year} wasn't removed. It would carry {kg(excess.weight)} of {excess.credit.noun} from "
        + "{long_month(excess.date)}, and an opening entry can't be over {kg(max_entry)}.",
      kind: :error,
      duration: 10s,
    )
    return
  }

  if not was_saved { return }
  carried = match in_words(store.plan.opening) {
    some(weights) => "Its closing credit is now the opening balance: {weights}."
    none => "It closed with no credit, so the opening balance is empty."
  }

  toasts.show("Removed {year}. {carried} Undo brings it back.", duration: 10s)
}

fn in_words(purchases: [Purchase]) -> Text? {
  credits(credit => purchases.sum(bought => bought.weight_of(credit)))
}

fn remove_last() {
  year = store.plan.last_year()
  if not store.change((edit plan) => plan.remove_last_year()) { return }
  toasts.show("Removed {year}. Undo brings it back.")
}
