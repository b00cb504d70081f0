// The page's title, with Undo and Redo.
import icons { Icon }
import ../state/edits
import ../state/history

pub view Masthead() {
  <header class="masthead">
    <h1><Icon name={icons.speech}/>"Overlapping Speech Gestures"</h1>
    <div class="row">
      <button class="ghost small" disabled={not history.can_undo} on.click={edits.undo()}>
        <Icon name={icons.undo_2}/>"Undo"
      </button>
      <button class="ghost small" disabled={not history.can_redo} on.click={edits.redo()}>
        <Icon name={icons.redo_2}/>"Redo"
      </button>
    </div>
  </header>
}
