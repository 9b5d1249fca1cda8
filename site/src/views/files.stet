// Saving the plan to a file, opening one, starting over, and exporting the balance.
import browser
import icons { Icon }
import json
import locale
import uploads
import widgets/dialog { AlertDialog }
import widgets/menus { Menu, MenuItem }
import widgets/toasts
import ../example { example_plan }
import ../on_show
import ../reports
import ../rules/plan { Plan, Year }
import ../store

// The largest plan takes about 60 kB, so a file that's over this is something else.
const max_file_bytes = 1_000_000

// `news` is what the person is told once `fresh` is on show.
data Replacement { fresh: Plan, news: Text }

// The replacement that the page is asking about.
var proposed: Replacement? = none

pub view FileButtons() {
  <uploads.FileButton
    class="ghost"
    aria-label="Open a plan"
    accept=".json,application/json"
    multiple={false}
    on.files={for file in value { open(file) }}
  >
    <Icon name={icons.folder_open}/><span class="wide-only">"Open"</span>
  </uploads.FileButton>
  <Menu class="ghost" aria-label="Download">
    view label() {
      <Icon name={icons.download}/><span class="wide-only">"Download"</span>
    }
    <MenuItem on.click={download_plan()}>"The plan, to open again"</MenuItem>
    <MenuItem on.click={download_ledger()}>"The ledger, as CSV"</MenuItem>
    <MenuItem on.click={download("cocoa-sales.csv", reports.sales_csv(store.plan, store.balance))}>
      "The sales, as CSV"
    </MenuItem>
  </Menu>
  <Menu class="ghost" aria-label="New">
    view label() {
      <Icon name={icons.file_plus}/><span class="wide-only">"New"</span>
    }
    <MenuItem on.click={start_blank()}>"A blank plan"</MenuItem>
    <MenuItem on.click={start_with(example_plan(), "Opened the example.")}>"The example"</MenuItem>
  </Menu>
}

fn download(name: Str, contents: Str) { Files.download(File([contents], name)) }
fn download_plan() { download("cocoa-plan.json", json.encode(store.plan)) }

fn download_ledger() {
  download("cocoa-ledger.csv", reports.ledger_csv(store.plan, store.balance, on_show.in_whole_kg))
}

action open(file: File) {
  queue if running

  name = Files.name(file)
  text = if Files.size(file) <= max_file_bytes { await Files.read_text(file) } else { none }
  if json.try_decode<Plan>(text else "") is some(plan) {
    start_with(plan, "Opened {name}.")
  } else {
    toasts.show("{name} isn't a plan from this page, so nothing was changed.", kind: :error)
  }
}

pub fn start_blank() {
  today = locale.local_date(Clock.now()) else panic("the clock is outside the calendar")
  year = Year.of(today.year) else store.plan.first_year
  start_with(Plan.blank(year), "Started a blank plan.")
}

// Every way of replacing the plan goes through here.
fn start_with(fresh: Plan, news: Str) {
  shown = store.plan
  if shown == fresh or shown == example_plan() or shown == Plan.blank(shown.first_year) {
    carry_out(Replacement { fresh, news })
  } else {
    @proposed = Replacement { fresh, news }
  }
}

// The question was about the plan that was on show then. If this tab hasn't heard of another's
// change, the store turns the replacement down.
task withdraw_question {
  restart on store.plan

  if @proposed.take() is none { return }
  toasts.show(
    "The plan changed before you answered, so it wasn't replaced. This is the newest plan.",
    kind: :error,
  )
}

pub view ReplaceQuestion() {
  if @proposed is not none {
    <AlertDialog aria-label="Replace this plan?" on.close={@proposed = none}>
      <h2>"Replace this plan?"</h2>
      <p>
        "This browser keeps only one plan. Once the page is reloaded, Undo can't bring this one back."
      </p>
      <footer>
        <button autofocus on.click={@proposed = none}>"Cancel"</button>
        <button class="danger" on.click={accept(downloads_first: false)}>"Replace"</button>
        <button class="primary" on.click={accept(downloads_first: true)}>
          "Download, then replace"
        </button>
      </footer>
    </AlertDialog>
  }
}

fn accept(downloads_first: Bool) {
  replacement = @proposed.take() else return
  if downloads_first { download_plan() }
  carry_out(replacement)
}

fn carry_out(replacement: Replacement) {
  Replacement { fresh, news } = replacement
  is_different = fresh != store.plan
  if not store.change((edit plan) => plan = copy fresh) { return }
  on_show.choose_year(fresh.first_year)
  toasts.show(if is_different { "{news} Undo brings back the one before." } else { news })
}
