// The notebook that's saved in the browser, which all of its tabs share.
import storage
import ../rules/notebook { Notebook }
import ./unread

const slot_key = "notebook"

// `on.outside_change` hears that something else has saved a notebook, and is given the one that
// was there before.
pub helper saved_work(on.outside_change: Notebook) {
  // Its own notice would only come at the first of several failed saves.
  live slot = storage.slot(
    slot_key,
    Notebook(),
    from_text: Notebook.read,
    shows_notice: false,
    on.outside_change: take_from_slot(),
  )

  // The slot doesn't report another tab's save if it can't read it, or after its own has failed.
  live other_tabs = storage.watch(slot_key, on.outside_change: read_again())

  // The last notebook that this tab saw in the browser. It never holds an edit that wasn't saved.
  pub var notebook = @slot.value

  // A slot whose save has failed reads nothing more until one works, so meanwhile this has the
  // browser's text. A large notebook is slow to decode, so that's only done when the text changes.
  var missed_text: Text? = none
  live missed = if @missed_text is some(text) { Notebook.read(text) } else { none }

  pub fn read_again() {
    @slot.read_again()
    look_at_text()
    if @missed is some(found) and found != @notebook { take_in(found) }
  }

  // Returns false if there was no room.
  pub fn save(next: Notebook) -> Bool {
    @slot.set(next)
    if not @slot.has_failed { @notebook = next }
    look_at_text()
    not @slot.has_failed
  }

  fn look_at_text() {
    @missed_text = if @slot.has_failed { Storage.get(:local, slot_key) } else { none }
    is_unreadable = if @slot.has_failed {
      @missed_text is not none and @missed is none
    } else {
      @slot.is_unreadable
    }

    unread.look(slot_key, is_unreadable, @slot.found is not none)
  }

  fn take_from_slot() { take_in(@slot.value) }

  fn take_in(found: Notebook) { on.outside_change(replace(edit @notebook, found)) }
}
