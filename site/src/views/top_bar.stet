import icons { Icon }
import /site/src/state/work

pub view TopBar() {
  <header class="top-bar">
    <h1><Icon name={icons.highlighter}/><span>"From Brief to Data Model"</span></h1>
    <button
      class="ghost icon end"
      aria-label="Undo"
      data-tip="Undo"
      disabled={not work.history.can_undo()}
      on.click={work.undo_change()}
    >
      <Icon name={icons.undo_2}/>
    </button>
    <button
      class="ghost icon"
      aria-label="Redo"
      data-tip="Redo"
      disabled={not work.history.can_redo()}
      on.click={work.redo_change()}
    >
      <Icon name={icons.redo_2}/>
    </button>
  </header>
}
