// The page's title, its commands and their keys.
import icons { Icon }
import widgets/shortcuts { Command }
import ../state/correction
import ../state/editor
import ../state/store

type Action = undo | redo

const commands: List<Command<Action>> = [
  Command { id: Action.undo, label: "Undo", keys: "mod+z" },
  Command { id: Action.redo, label: "Redo", keys: "mod+shift+z" },
]

var listener = shortcuts.Listener()

pub fn run_shortcut(event: KeyEvent) {
  if event.key == "Escape" {
    editor.cancel_drag()
    correction.finish()
  }

  match @listener.press(event, commands) else return {
    :undo => store.step_back()
    :redo => store.step_forward()
  }
}

pub view Masthead() {
  <header class="masthead">
    <h1><Icon name={icons.speech}/>"Overlapping Speech Gestures"</h1>
    <div class="row">
      <button class="ghost small" disabled={not store.can_undo} on.click={store.step_back()}>
        <Icon name={icons.undo_2}/>"Undo"
      </button>
      <button class="ghost small" disabled={not store.can_redo} on.click={store.step_forward()}>
        <Icon name={icons.redo_2}/>"Redo"
      </button>
    </div>
  </header>
}
