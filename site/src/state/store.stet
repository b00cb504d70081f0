// The notebook, which is kept in the browser, and the history of changes to it.
import storage
import unicode
import extra/undo { History }
import widgets/toasts
import ../rules/arranging { delete_arrangement }
import ../rules/correcting { correct }
import ../rules/names { Refusal }
import ../rules/notebook { Notebook }
import ../rules/stretches { Stretch }
import ../rules/symbols { Row }
import ../rules/transcript { Threshold }
import ../rules/typing { imitates_a_mark }
import ../rules/word { Clip, Word }
import ./unread

const slot_key = "notebook"

// Its own notice would only come at the first of several failed saves.
live slot = storage.slot(
  slot_key,
  Notebook(),
  from_text: Notebook.read,
  shows_notice: false,
  on.outside_change: accept_outside_change(),
)

// A slot whose save has failed reads nothing more until one works, so this stands in for it.
// `shown` is this tab's notebook, and `stored` is the browser's, as this tab last saw it.
data StandIn { shown: Notebook, stored: Notebook }

var stand_in: StandIn? = none

// What's in the browser meanwhile. A large notebook is slow to read, so that's only done when its
// text has changed.
var found_text: Text? = none
live found = if @found_text is some(text) { Notebook.read(text) } else { none }

pub var warns_of_failed_save = false

// The slot doesn't report another tab's save if it can't read it, or after its own has failed.
live other_tabs = storage.watch(slot_key, on.outside_change: catch_up())

var history = History<Notebook>.new(max_steps: 200)

// The notebook as this tab last saved it, which is where its history leads.
var last_written: Notebook? = none

// Changes that come one after another from the same field or slider are undone together.
var last_source: Text? = none

// This goes up whenever the open word is swapped for another, or for another version of itself.
// After that, a clip's position may no longer mean the same clip.
pub var edition = 0

pub live saved = if @stand_in is some(it) { it.shown } else { @slot.value }
pub live current = @saved.words[@saved.open]
pub live rows = @saved.rows
pub live threshold: Threshold = @saved.threshold_in_use()
pub live can_undo = @history.can_undo()
pub live can_redo = @history.can_redo()

// Symbols are compared byte by byte, so however one gets into the table, it has to be in the one
// form that all the ways of typing it share.
tested claim every row in @rows {
  every symbol in row.symbols { symbol == unicode.nfc(symbol) }
}

task look_at_saved_work { catch_up() }

fn catch_up() {
  @slot.read_again()
  read_past_slot()
  if @stand_in is some(last) and @found is some(stored) and stored != last.stored {
    give_way(last, stored)
  }

  look_for_unread()
}

fn read_past_slot() {
  @found_text = if @stand_in is none { none } else { Storage.get(:local, slot_key) }
}

fn look_for_unread() {
  is_unreadable = if @stand_in is none {
    @slot.is_unreadable
  } else {
    @found_text is not none and @found is none
  }

  unread.look(slot_key, is_unreadable, @slot.found is not none)
}

// Saved work wins over edits that this tab couldn't save, but just opening a word is no work.
fn give_way(last: StandIn, stored: Notebook) {
  has_unsaved_edits = not last.shown.has_same_work(last.stored)
  if has_unsaved_edits and stored.has_same_work(last.stored) {
    @stand_in = StandIn { ..last, stored }
    return
  }

  // This has to wait to be read, since the researcher is in the other tab.
  if has_unsaved_edits and not stored.has_same_work(last.shown) {
    message = "Another tab has saved its work, so this tab’s unsaved edits are gone."
    toasts.show(message, kind: :warning, duration: 0s)
  }

  @stand_in = StandIn { shown: stored, stored }
  dismiss_warning()
  accept_outside_change()
}

pub fn dismiss_warning() { @warns_of_failed_save = false }

// Every save comes through here. A tab that's been frozen may have missed another's saves, and a
// notebook that was made from its old copy would erase them.
fn write(next: Notebook) -> ignorable Bool {
  shown = copy @saved
  catch_up()
  if not @saved.has_same_work(shown) {
    toasts.show("Another tab has changed your work. This one has caught up, so try that again.")
    return false
  }

  stored = copy (@stand_in?.stored else @saved)
  @slot.set(next)
  @stand_in = if @slot.has_failed { StandIn { shown: next, stored } } else { none }
  @warns_of_failed_save = @slot.has_failed
  @last_written = next
  read_past_slot()
  look_for_unread()
  true
}

fn save(next: Notebook, source: Text? = none) -> ignorable Bool {
  if next == @saved { return true }
  before = copy @saved
  if not write(next) { return false }
  record_edit(before, source)
  true
}

fn record_edit(before: Notebook, source: Text?) {
  // Old work may hold a symbol that imitates a mark, but no edit brings in a new one.
  tested claim every row in @rows {
    every symbol in row.symbols {
      not imitates_a_mark(symbol) or any was in before.rows { was.symbols.has(symbol) }
    }
  }

  if source is none or source != @last_source { @history.record(before) }
  @last_source = source
}

fn begin_edition() {
  @edition += 1
  @last_source = none
}

// Undoing past another tab's change would erase it, but just opening a word is no change.
fn accept_outside_change() {
  if not (@last_written is some(ours) and ours.has_same_work(@saved)) { @history.clear() }
  begin_edition()
}

pub fn step_back() {
  var restored = copy @saved
  if @history.undo(edit restored) { show(restored.opened_at_change(@saved)) }
}

pub fn step_forward() {
  var restored = copy @saved
  if @history.redo(edit restored) { show(restored.opened_at_change(@saved)) }
}

pub fn open_word(position: Size) { show(Notebook { ..@saved, open: position }) }

fn show(next: Notebook) {
  write(next)
  begin_edition()
}

pub fn set_threshold(threshold: Threshold) {
  save(Notebook { ..@saved, threshold }, source: "threshold")
}

pub fn set_clip(position: Size, clip: Clip, source: Text? = none) {
  change_word(word => word.clips[position] = clip, source: source)
}

// Returns false if the clip wasn't added.
pub fn add_clip(clip: Clip) -> Bool { change_word(word => word.clips.push(clip)) }

pub fn remove_clip(position: Size) {
  change_word(word => { _ = word.clips.remove(position) })
  begin_edition()
}

pub fn remove_arrangement(at: Size) {
  next = delete_arrangement(@current, at)
  change_word(word => word = next)
}

fn change_word(change: fn(edit Word), source: Text? = none) -> ignorable Bool {
  var next = copy @saved
  change(edit next.words[@saved.open])
  save(next, source: source)
}

pub fn change_rows(change: fn(edit List<Row>), source: Text? = none) {
  var next = copy @saved
  change(edit next.rows)
  save(next, source: source)
}

// Returns false if the correction wasn't saved.
pub fn correct_sound(step: Size, sound: Stretch, typed: Str) -> Bool {
  save(correct(@saved, step, sound, typed))
}

// What was typed in a dialog can't simply be tried again, so these three catch up first.
pub fn add_word(word: Word) {
  catch_up()
  replace_all(Notebook { ..@saved, words: @saved.words + [word], open: @saved.words.size })
}

pub fn describe_word(word: Word, position: Size, title: Str, note: Str) {
  catch_up()
  replace_all(@saved.described(word, position, title, note))
}

// The next word is made after catching up, since it may depend on the table and the threshold.
pub fn replace_word(seen: Word, position: Size, make_next: fn() -> Word fails Refusal) {
  catch_up()
  replaced = @saved.replacing(seen, position, make_next())
  if position == @saved.open { save(replaced) } else { replace_all(replaced) }
}

pub fn remove_word() {
  var words = copy @saved.words
  _ = words.remove(@saved.open)
  if words.is_empty() { return }
  replace_all(Notebook { ..@saved, open: min(@saved.open, words.size - 1), words })
}

pub fn replace_all(next: Notebook) {
  save(next)
  begin_edition()
}
