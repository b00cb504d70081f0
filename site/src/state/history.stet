// The notebooks that Undo and Redo can bring back. Nothing here saves or shows one.
import extra/undo { History }
import ../rules/notebook { Notebook }

var versions = History<Notebook>.new(max_steps: 200)

// Edits that come one after another from the same field or slider are undone together.
var last_source: Text? = none

// This goes up whenever the open word is swapped for another, or for another version of itself.
// After that, a clip's position may no longer mean the same clip.
pub var edition = 0

pub live can_undo = @versions.can_undo()
pub live can_redo = @versions.can_redo()

pub fn record(before: Notebook, source: Text?) {
  if source is none or source != @last_source { @versions.record(before) }
  @last_source = source
}

pub fn begin_edition() {
  @edition += 1
  @last_source = none
}

// These two return false if there's nothing to bring back.
pub fn go_back(edit notebook: Notebook) -> Bool { @versions.undo(edit notebook) }

pub fn go_forward(edit notebook: Notebook) -> Bool { @versions.redo(edit notebook) }

pub fn clear() { @versions.clear() }
