import widgets/shortcuts { Command }
import widgets/tabs
import widgets/toasts
import widgets/tooltips
import ./on_show { Section }
import ./store
import ./views/files { ReplaceQuestion }
import ./views/flow { Flow }
import ./views/intro { Intro }
import ./views/ledger_grid { LedgerGrid }
import ./views/masthead { Masthead }
import ./views/opening_grid { OpeningGrid }
import ./views/overdrafts { Overdrafts }
import ./views/plan_grid { PlanGrid }
import ./views/recipes { Recipes }
import ./views/set_aside { SetAside }
import ./views/terms_form { TermsForm }
import ./views/timeline { Timeline }
import ./views/verdict { Verdict }
import ./views/year_picker { YearPicker }

type Shortcut = undo | redo

const commands: List<Command<Shortcut>> = [
  Command { id: :undo, label: "Undo", keys: "mod+z" },
  Command { id: :redo, label: "Redo", keys: "mod+shift+z" },
  Command { id: :redo, label: "Redo", keys: "mod+y" },
]

var listener = shortcuts.Listener()

fn press(key: KeyEvent) {
  shortcut = @listener.press(key, commands) else return
  match shortcut {
    :undo => store.step_back()
    :redo => store.step_forward()
  }
}

view Page() {
  <div class="page" on.keydown={press(event)}>
    <Masthead/>
    <main>
      <SetAside/>
      <Intro/>
      <Verdict/>
      <div class="charts"><Timeline on.pick={plan_grid.go_to(value)}/><Flow/></div>
      <Workbench/>
    </main>
    <ReplaceQuestion/>
    <toasts.ToastList/>
    <tooltips.Tooltips/>
  </div>
}

view Workbench() {
  <div class="panel workbench">
    <header>
      <tabs.Tabs
        id="sections"
        aria-label="Sections"
        items={Section.all}
        selected={on_show.section}
        on.select={on_show.choose_section(value)}
      >
        view label(section) {
          {section.label}
          if section is :overdrafts and overdrafts.count > 0 {
            " "<span class="badge danger">"{overdrafts.count}"</span>
          }
        }
      </tabs.Tabs>
      if on_show.section is :plan | :ledger { <YearPicker/> }
    </header>
    <tabs.Panel id="sections">
      match on_show.section {
        :plan => <PlanGrid/>
        :opening => <OpeningGrid/>
        :recipes => <div class="sides"><Recipes/><TermsForm/></div>
        :ledger => <LedgerGrid/>
        :overdrafts => <Overdrafts/>
      }
    </tabs.Panel>
  </div>
}
