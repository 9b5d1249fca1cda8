// Saving the plan to a file, opening one, starting over, and exporting the balance.
import browser
import icons { Icon }
import json
import locale
import uploads
import widgets/menus { Menu, MenuItem }
import widgets/toasts
import ../example { example_plan }
import ../reports
import ../rules/plan { Plan, Year }
import ../store

// The largest plan takes about 40 kB, so a file that's over this is something else.
const max_file_bytes = 1_000_000

pub view FileButtons() {
  <uploads.FileButton
    class="ghost"
    aria-label="Open a plan"
    accept=".json,application/json"
    multiple={false}
    on.files={for file in value { open(file) }}
  >
    <Icon name={icons.folder_open}/><span class="wide-only">"Open"</span>
  </uploads.FileButton>
  <Menu class="ghost" aria-label="Download">
    view label() {
      <Icon name={icons.download}/><span class="wide-only">"Download"</span>
    }
    <MenuItem on.click={download("cocoa-plan.json", json.encode(store.plan))}>
      "The plan, to open again"
    </MenuItem>
    <MenuItem
      on.click={download("cocoa-ledger.csv", reports.ledger_csv(store.plan, store.balance))}
    >
      "The ledger, as CSV"
    </MenuItem>
    <MenuItem on.click={download("cocoa-sales.csv", reports.sales_csv(store.plan, store.balance))}>
      "The sales, as CSV"
    </MenuItem>
  </Menu>
  <Menu class="ghost" aria-label="New">
    view label() {
      <Icon name={icons.file_plus}/><span class="wide-only">"New"</span>
    }
    <MenuItem on.click={start_blank()}>"A blank plan"</MenuItem>
    <MenuItem on.click={start_with(example_plan(), "Opened the example.")}>"The example"</MenuItem>
  </Menu>
}

fn download(name: Str, contents: Str) { Files.download(File([contents], name)) }

action open(file: File) {
  queue if running

  name = Files.name(file)
  text = if Files.size(file) <= max_file_bytes { await Files.read_text(file) } else { none }
  if json.try_decode<Plan>(text else "") is some(plan) {
    start_with(plan, "Opened {name}.")
  } else {
    toasts.show("{name} isn't a plan from this page, so nothing was changed.", kind: :error)
  }
}

pub fn start_blank() {
  today = locale.local_date(Clock.now()) else panic("the clock is outside the calendar")
  year = Year.of(today.year) else store.plan.first_year
  start_with(Plan.blank(year), "Started a blank plan.")
}

fn start_with(fresh: Plan, news: Str) {
  is_different = fresh != store.plan
  if not store.change((edit plan) => plan = copy fresh) { return }
  store.show_year(fresh.first_year)
  toasts.show(if is_different { "{news} Undo brings back the one before." } else { news })
}
