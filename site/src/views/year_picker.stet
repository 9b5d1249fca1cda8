import ../store

pub view YearPicker() {
  <div class="segmented" role="group" aria-label="Year">
    for year in store.plan.years() {
      <button aria-pressed={year == store.year} on.click={store.show_year(year)}>"{year}"</button>
    }
  </div>
}
