// Which section and year are on show, and how. None of this is saved or undone.
import ./store

pub table Section | label: Str {
  plan            | "Monthly plan"
  opening         | "Opening balance"
  recipes         | "Recipes and yields"
  ledger          | "Ledger"
  overdrafts      | "Overdrawn sales"
}

pub var section = Section.plan
var chosen_year = 0

// How the ledger and its CSV give their weights.
pub var in_whole_kg = false

// The year that the grids show. The one that was chosen may have left the plan since.
pub live year = @chosen_year.clamp(store.plan.first_year, store.plan.last_year())

// The year that stands in for it counts as chosen, so that adding a year can't move the grids.
task keep_year {
  restart on @year

  @chosen_year = @year
}

pub fn choose_section(wanted: Section) { @section = wanted }
pub fn choose_year(wanted: Int) { @chosen_year = wanted }
pub fn choose_whole_kg(wanted: Bool) { @in_whole_kg = wanted }
