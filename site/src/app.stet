import icons { Icon }
import ./views/plan_grid { PlanGrid }
import ./views/year_picker { YearPicker }

view Page() {
  <div class="page">
    <header class="masthead">
      <h1><Icon name={icons.bean}/>"Certified Cocoa Balance"</h1>
    </header>
    <main>
      <YearPicker/>
      <PlanGrid/>
    </main>
  </div>
}
