// The keys that work all over the page, and the guard on the browser's own undo.
import browser
import widgets/shortcuts { Command }
import ./correction
import ./editor
import ./edits

type Action = undo | redo

const commands: List<Command<Action>> = [
  Command { id: Action.undo, label: "Undo", keys: "mod+z" },
  Command { id: Action.redo, label: "Redo", keys: "mod+shift+z" },
]

var listener = shortcuts.Listener()

pub fn run_shortcut(event: KeyEvent) {
  if event.key == "Escape" {
    editor.cancel_drag()
    correction.finish()
  }

  run_command(event)
}

// A text field usually keeps these keys to itself. What's typed in a cell is an edit at once, so
// there they undo and redo edits.
pub fn run_shortcut_in_cell(event: KeyEvent) {
  run_command(KeyEvent { ..event, in_text_field: false })
}

fn run_command(event: KeyEvent) {
  match @listener.press(event, commands) else return {
    :undo => edits.undo()
    :redo => edits.redo()
  }
}

// The browser has one history for all of a page's fields, so its own undo can reach one that's out
// of sight, and take the focus there. A cell may be another row's by then, so it never gets one.
task confine_browser_undo {
  document.on_beforeinput(event => {
    is_own_typing = event.target?.as<HTMLElement>()?.matches(":focus:not(.symbols *)") == true
    if event.input_type.starts_with("history") and not is_own_typing { event.prevent_default() }
  })
}
