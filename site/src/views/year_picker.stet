// Chooses the year that the grids show, and which years the plan covers.
import icons { Icon }
import widgets/menus { Menu, MenuItem }
import widgets/toasts
import ../store

pub view YearPicker() {
  live first = store.plan.first_year
  live last = store.plan.last_year()

  <div class="row years">
    <div class="segmented" role="group" aria-label="Year">
      for year in store.plan.years() {
        <button aria-pressed={year == store.year} on.click={store.show_year(year)}>"{year}"</button>
      }
    </div>
    <Menu class="ghost icon" aria-label="Add or remove a year" data-tip="Add or remove a year">
      view label() { <Icon name={icons.calendar_plus}/> }
      <MenuItem disabled={not store.plan.can_add_year_before()} on.click={add_before()}>
        "Add {@first - 1}"
      </MenuItem>
      <MenuItem disabled={not store.plan.can_add_year_after()} on.click={add_after()}>
        "Add {@last + 1}"
      </MenuItem>
      if @first < @last {
        <hr/>
        <MenuItem on.click={remove_first()}>"Remove {@first}"</MenuItem>
        <MenuItem on.click={remove_last()}>"Remove {@last}"</MenuItem>
      }
    </Menu>
  </div>
}

fn add_before() {
  if not store.change((edit plan) => plan.add_year_before()) { return }
  store.show_year(store.plan.first_year)
}

fn add_after() {
  if not store.change((edit plan) => plan.add_year_after()) { return }
  store.show_year(store.plan.last_year())
}

fn remove_first() {
  year = store.plan.first_year
  if not store.change((edit plan) => plan.remove_first_year()) { return }
  toasts.show("Removed {year}, and any credit that it carried forward. Undo brings it back.")
}

fn remove_last() {
  year = store.plan.last_year()
  if not store.change((edit plan) => plan.remove_last_year()) { return }
  toasts.show("Removed {year}. Undo brings it back.")
}
