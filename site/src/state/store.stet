// This tab's notebook, and the history of changes to it.
import unicode
import extra/undo { History }
import widgets/toasts
import ../rules/arranging { delete_arrangement }
import ../rules/correcting { correct }
import ../rules/names { Refusal }
import ../rules/notebook { Notebook }
import ../rules/stretches { Stretch }
import ../rules/symbols { Row }
import ../rules/transcript { Threshold }
import ../rules/typing { imitates_a_mark }
import ../rules/word { Clip, Word }
import ./saved_work { saved_work }

live saved = saved_work(on.outside_change: follow_other_tab(value))

// What this tab shows. It differs from what's saved only while there's no room to save.
pub var notebook = @saved.notebook
pub var warns_of_failed_save = false

var history = History<Notebook>.new(max_steps: 200)

// Changes that come one after another from the same field or slider are undone together.
var last_source: Text? = none

// This goes up whenever the open word is swapped for another, or for another version of itself.
// After that, a clip's position may no longer mean the same clip.
pub var edition = 0

pub live current = @notebook.words[@notebook.open]
pub live rows = @notebook.rows
pub live threshold: Threshold = @notebook.threshold_in_use()
pub live can_undo = @history.can_undo()
pub live can_redo = @history.can_redo()

// Symbols are compared byte by byte, so however one gets into the table, it has to be in the one
// form that all the ways of typing it share.
tested claim every row in @rows {
  every symbol in row.symbols { symbol == unicode.nfc(symbol) }
}

task look_at_saved_work { catch_up() }

// A tab that's been frozen may have missed another's saves.
fn catch_up() { @saved.read_again() }

// Saved work wins over edits that this tab couldn't save, but just opening a word is no work.
fn follow_other_tab(was_saved: Notebook) {
  has_unsaved_edits = not @notebook.has_same_work(was_saved)
  if has_unsaved_edits and @saved.notebook.has_same_work(was_saved) { return }
  if not @saved.notebook.has_same_work(@notebook) {
    // Undoing past another tab's work would erase it.
    @history.clear()

    // This has to wait to be read, since the researcher is in the other tab.
    if has_unsaved_edits {
      message = "Another tab has saved its work, so this tab’s unsaved edits are gone."
      toasts.show(message, kind: :warning, duration: 0s)
    }
  }

  @notebook = @saved.notebook
  dismiss_warning()
  begin_edition()
}

pub fn dismiss_warning() { @warns_of_failed_save = false }

// Every save comes through here. It returns false, and changes nothing, if this tab was behind,
// since a notebook that was made from its old copy would erase another's work.
fn write(next: Notebook) -> ignorable Bool {
  before = copy @notebook
  catch_up()
  if not @notebook.has_same_work(before) {
    toasts.show("Another tab has changed your work. This one has caught up, so try that again.")
    return false
  }

  @notebook = next
  @warns_of_failed_save = not @saved.save(next)
  true
}

fn save(next: Notebook, source: Text? = none) -> ignorable Bool {
  if next == @notebook { return true }
  before = copy @notebook
  if not write(next) { return false }
  record_edit(before, source)
  true
}

fn record_edit(before: Notebook, source: Text?) {
  // Old work may hold a symbol that imitates a mark, but no edit brings in a new one.
  tested claim every row in @rows {
    every symbol in row.symbols {
      not imitates_a_mark(symbol) or any was in before.rows { was.symbols.has(symbol) }
    }
  }

  if source is none or source != @last_source { @history.record(before) }
  @last_source = source
}

fn begin_edition() {
  @edition += 1
  @last_source = none
}

pub fn step_back() {
  var restored = copy @notebook
  if @history.undo(edit restored) { show(restored.opened_at_change(@notebook)) }
}

pub fn step_forward() {
  var restored = copy @notebook
  if @history.redo(edit restored) { show(restored.opened_at_change(@notebook)) }
}

pub fn open_word(position: Size) { show(Notebook { ..@notebook, open: position }) }

fn show(next: Notebook) {
  write(next)
  begin_edition()
}

pub fn set_threshold(threshold: Threshold) {
  save(Notebook { ..@notebook, threshold }, source: "threshold")
}

pub fn set_clip(position: Size, clip: Clip, source: Text? = none) {
  change_word(word => word.clips[position] = clip, source: source)
}

// Returns false if the clip wasn't added.
pub fn add_clip(clip: Clip) -> Bool { change_word(word => word.clips.push(clip)) }

pub fn remove_clip(position: Size) {
  change_word(word => { _ = word.clips.remove(position) })
  begin_edition()
}

pub fn remove_arrangement(at: Size) {
  next = delete_arrangement(@current, at)
  change_word(word => word = next)
}

fn change_word(change: fn(edit Word), source: Text? = none) -> ignorable Bool {
  var next = copy @notebook
  change(edit next.words[@notebook.open])
  save(next, source: source)
}

pub fn change_rows(change: fn(edit List<Row>), source: Text? = none) {
  var next = copy @notebook
  change(edit next.rows)
  save(next, source: source)
}

// Returns false if the correction wasn't saved.
pub fn correct_sound(step: Size, sound: Stretch, typed: Str) -> Bool {
  save(correct(@notebook, step, sound, typed))
}

// What was typed in a dialog can't simply be tried again, so these three catch up first.
pub fn add_word(word: Word) {
  catch_up()
  replace_all(Notebook { ..@notebook, words: @notebook.words + [word], open: @notebook.words.size })
}

pub fn describe_word(word: Word, position: Size, title: Str, note: Str) {
  catch_up()
  replace_all(@notebook.described(word, position, title, note))
}

// The next word is made after catching up, since it may depend on the table and the threshold.
pub fn replace_word(seen: Word, position: Size, make_next: fn() -> Word fails Refusal) {
  catch_up()
  replaced = @notebook.replacing(seen, position, make_next())
  if position == @notebook.open { save(replaced) } else { replace_all(replaced) }
}

pub fn remove_word() {
  var words = copy @notebook.words
  _ = words.remove(@notebook.open)
  if words.is_empty() { return }
  replace_all(Notebook { ..@notebook, open: min(@notebook.open, words.size - 1), words })
}

pub fn replace_all(next: Notebook) {
  save(next)
  begin_edition()
}
