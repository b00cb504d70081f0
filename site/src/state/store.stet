// The notebook that this tab shows, and how it keeps up with the one that's saved. To edit it, go
// through edits.stet.
import unicode
import widgets/toasts
import ../rules/notebook { Notebook }
import ../rules/transcript { Threshold }
import ./history
import ./saved_work { saved_work }

live saved = saved_work(on.outside_change: follow_other_tab(value))

// What this tab shows. It differs from what's saved only while there's no room to save.
pub var notebook = @saved.notebook
pub var warns_of_failed_save = false

pub live current = @notebook.words[@notebook.open]
pub live rows = @notebook.rows
pub live threshold: Threshold = @notebook.threshold_in_use()

// Symbols are compared byte by byte, so however one gets into the table, it has to be in the one
// form that all the ways of typing it share.
tested claim every row in @rows {
  every symbol in row.symbols { symbol == unicode.nfc(symbol) }
}

task look_at_saved_work { catch_up() }

// A tab that's been frozen may have missed another's saves.
pub fn catch_up() { @saved.read_again() }

// Saved work wins over edits that this tab couldn't save, but just opening a word is no work.
fn follow_other_tab(was_saved: Notebook) {
  has_unsaved_edits = not @notebook.has_same_work(was_saved)
  if has_unsaved_edits and @saved.notebook.has_same_work(was_saved) { return }
  if not @saved.notebook.has_same_work(@notebook) {
    // Undoing past another tab's work would erase it.
    history.clear()

    // This has to wait to be read, since the researcher is in the other tab.
    if has_unsaved_edits {
      message = "Another tab has saved its work, so this tab’s unsaved edits are gone."
      toasts.show(message, kind: :warning, duration: 0s)
    }
  }

  @notebook = @saved.notebook
  dismiss_warning()
  history.begin_edition()
}

pub fn dismiss_warning() { @warns_of_failed_save = false }

// Every save comes through here. It returns false, and changes nothing, if this tab was behind,
// since a notebook that was made from its old copy would erase another's work.
pub fn save_unless_behind(next: Notebook) -> ignorable Bool {
  before = copy @notebook
  catch_up()
  if not @notebook.has_same_work(before) {
    toasts.show("Another tab has changed your work. This one has caught up, so try that again.")
    return false
  }

  @notebook = next
  @warns_of_failed_save = not @saved.save(next)
  true
}
