// The bar along the top, with the buttons that act on the whole plan.
import icons { Icon }
import ../store
import ./files { FileButtons }

pub view Masthead() {
  <header class="masthead">
    <h1><Icon name={icons.bean}/>"Certified Cocoa Balance"</h1>
    <button
      class="ghost icon"
      aria-label="Undo"
      data-tip="Undo"
      disabled={not store.can_undo}
      on.click={store.step_back()}
    >
      <Icon name={icons.undo_2}/>
    </button>
    <button
      class="ghost icon"
      aria-label="Redo"
      data-tip="Redo"
      disabled={not store.can_redo}
      on.click={store.step_forward()}
    >
      <Icon name={icons.redo_2}/>
    </button>
    <FileButtons/>
  </header>
}
