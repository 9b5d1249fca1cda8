// The bar along the top, with the buttons that act on the whole plan.
import icons { Icon }
import ../store
import ./files { FileButtons }
import ./guide { Guide }

pub view Masthead() {
  var shows_guide = false

  <header class="masthead">
    <h1><Icon name={icons.bean}/>"Certified Cocoa Balance"</h1>
    <button
      class="ghost icon"
      aria-label="Undo"
      data-tip="Undo"
      disabled={not store.can_undo}
      on.click={store.step_back()}
    >
      <Icon name={icons.undo_2}/>
    </button>
    <button
      class="ghost icon"
      aria-label="Redo"
      data-tip="Redo"
      disabled={not store.can_redo}
      on.click={store.step_forward()}
    >
      <Icon name={icons.redo_2}/>
    </button>
    <FileButtons/>
    <button
      class="ghost icon"
      aria-label="How it works"
      data-tip="How it works"
      on.click={@shows_guide = true}
    >
      <Icon name={icons.circle_help}/>
    </button>
  </header>
  if @shows_guide { <Guide on.close={@shows_guide = false}/> }
}
