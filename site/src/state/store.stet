// The notebook, which is kept in the browser, and the history of changes to it.
import storage
import extra/undo { History }
import ../rules/notebook { Notebook }
import ../rules/symbols { Row }
import ../rules/transcript { Threshold }
import ../rules/word { Clip, Word }

live slot = storage.slot("notebook", Notebook(), on.outside_change: accept_outside_change())

var history = History<Notebook>.new(max_steps: 200)

// Changes that come one after another from the same field or slider are undone together.
var last_source: Text? = none

// This goes up whenever the open word is swapped for another, or for another version of itself.
// After that, a clip's position may no longer mean the same clip.
pub var edition = 0

pub live saved = @slot.value
pub live current = @saved.words[@saved.open]
pub live rows = @saved.rows
pub live threshold: Threshold = @saved.threshold
pub live can_undo = @history.can_undo()
pub live can_redo = @history.can_redo()

fn save(next: Notebook, source: Text? = none) {
  if next == @saved { return }
  if source is none or source != @last_source { @history.record(@saved) }
  @last_source = source
  @slot.set(next)
}

fn begin_edition() {
  @edition += 1
  @last_source = none
}

// Undoing past another tab's change would erase it.
fn accept_outside_change() {
  @history.clear()
  begin_edition()
}

pub fn step_back() {
  var restored = copy @saved
  if @history.undo(edit restored) { show(restored) }
}

pub fn step_forward() {
  var restored = copy @saved
  if @history.redo(edit restored) { show(restored) }
}

pub fn open_word(position: Size) { show(Notebook { ..@saved, open: position }) }

fn show(next: Notebook) {
  @slot.set(next)
  begin_edition()
}

pub fn set_threshold(threshold: Threshold) {
  save(Notebook { ..@saved, threshold }, source: "threshold")
}

pub fn set_clip(position: Size, clip: Clip, source: Text? = none) {
  change_word(word => word.clips[position] = clip, source: source)
}

pub fn add_clip(clip: Clip) { change_word(word => word.clips.push(clip)) }

pub fn remove_clip(position: Size) {
  change_word(word => { _ = word.clips.remove(position) })
  begin_edition()
}

fn change_word(change: fn(edit Word), source: Text? = none) {
  var next = copy @saved
  change(edit next.words[@saved.open])
  save(next, source: source)
}

pub fn change_rows(change: fn(edit List<Row>), source: Text? = none) {
  var next = copy @saved
  change(edit next.rows)
  save(next, source: source)
}

pub fn add_word(word: Word) {
  replace_all(Notebook { ..@saved, words: @saved.words + [word], open: @saved.words.size })
}

pub fn set_word(word: Word) {
  change_word(open => open = word)
  begin_edition()
}

pub fn remove_word() {
  var words = copy @saved.words
  _ = words.remove(@saved.open)
  if words.is_empty() { return }
  replace_all(Notebook { ..@saved, open: min(@saved.open, words.size - 1), words })
}

pub fn replace_all(next: Notebook) {
  save(next)
  begin_edition()
}
