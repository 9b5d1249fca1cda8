import widgets/shortcuts { Command }
import widgets/toasts
import widgets/tooltips
import ./store
import ./views/flow { Flow }
import ./views/masthead { Masthead }
import ./views/plan_grid { PlanGrid }
import ./views/timeline { Timeline }
import ./views/verdict { Verdict }
import ./views/year_picker { YearPicker }

type Shortcut = undo | redo

const commands: List<Command<Shortcut>> = [
  Command { id: :undo, label: "Undo", keys: "mod+z" },
  Command { id: :redo, label: "Redo", keys: "mod+shift+z" },
  Command { id: :redo, label: "Redo", keys: "mod+y" },
]

var listener = shortcuts.Listener()

fn press(key: KeyEvent) {
  shortcut = @listener.press(key, commands) else return
  match shortcut {
    :undo => store.step_back()
    :redo => store.step_forward()
  }
}

view Page() {
  <div class="page" on.keydown={press(event)}>
    <Masthead/>
    <main>
      <Verdict/>
      <div class="charts"><Timeline on.pick={plan_grid.go_to(value)}/><Flow/></div>
      <YearPicker/>
      <PlanGrid/>
    </main>
    <toasts.ToastList/>
    <tooltips.Tooltips/>
  </div>
}
