// Everything that the page can do to the notebook. Each function spells out which of these it does:
// - `store.catch_up` comes first if the edit can't simply be tried again, as with a dialog's text.
// - `save_undoably` records an Undo step, and `store.save_unless_behind` alone doesn't.
// - `history.begin_edition` follows if a clip's position may no longer mean the same clip.
import ../rules/arranging
import ../rules/correcting { correct }
import ../rules/notebook { Notebook }
import ../rules/stretches { Stretch }
import ../rules/symbols { Row }
import ../rules/transcript { Threshold }
import ../rules/typing { imitates_a_mark }
import ../rules/word { Clip, Word }
import ./history
import ./store

// Returns false if this tab was behind another, so that the edit was refused.
fn save_undoably(next: Notebook, source: Text? = none) -> ignorable Bool {
  if next == store.notebook { return true }
  before = copy store.notebook
  if not store.save_unless_behind(next) { return false }
  record_edit(before, source)
  true
}

fn record_edit(before: Notebook, source: Text?) {
  // Old work may hold a symbol that imitates a mark, but no edit brings in a new one.
  tested claim every row in store.rows {
    every symbol in row.symbols {
      not imitates_a_mark(symbol) or any was in before.rows { was.symbols.has(symbol) }
    }
  }

  history.record(before, source)
}

pub fn undo() {
  var restored = copy store.notebook
  if not history.go_back(edit restored) { return }
  store.save_unless_behind(restored.opened_at_edit(store.notebook))
  history.begin_edition()
}

pub fn redo() {
  var restored = copy store.notebook
  if not history.go_forward(edit restored) { return }
  store.save_unless_behind(restored.opened_at_edit(store.notebook))
  history.begin_edition()
}

pub fn open_word(position: Size) {
  store.save_unless_behind(Notebook { ..store.notebook, open: position })
  history.begin_edition()
}

pub fn add_word(word: Word) {
  store.catch_up()
  words = store.notebook.words + [word]
  save_undoably(Notebook { ..store.notebook, open: words.size - 1, words })
  history.begin_edition()
}

pub fn describe_word(word: Word, position: Size, title: Str, note: Str) {
  store.catch_up()
  save_undoably(store.notebook.described(word, position, title, note))
  history.begin_edition()
}

pub fn remove_word() {
  var words = copy store.notebook.words
  _ = words.remove(store.notebook.open)
  if words.is_empty() { return }
  save_undoably(Notebook {
    ..store.notebook,
    open: min(store.notebook.open, words.size - 1),
    words,
  })

  history.begin_edition()
}

// `seen` is the word as it was when the naming began, and `position` is where it was.
pub fn add_arrangement(seen: Word, position: Size, step: Size, typed: Str) {
  store.catch_up()
  next = arranging.add_arrangement(seen, step, typed, store.rows, store.threshold)
  replace_word_undoably(seen, position, next)
}

pub fn rename_arrangement(seen: Word, position: Size, at: Size, typed: Str) {
  store.catch_up()
  replace_word_undoably(seen, position, arranging.rename_arrangement(seen, at, typed))
}

fn replace_word_undoably(seen: Word, position: Size, next: Word) {
  was_open = position == store.notebook.open
  save_undoably(store.notebook.replacing(seen, position, next))
  if not was_open { history.begin_edition() }
}

pub fn remove_arrangement(at: Size) {
  next = arranging.delete_arrangement(store.current, at)
  alter_word_undoably(word => word = next)
}

// Returns false if the clip wasn't added.
pub fn add_clip(clip: Clip) -> Bool { alter_word_undoably(word => word.clips.push(clip)) }

pub fn set_clip(position: Size, clip: Clip, source: Text? = none) {
  alter_word_undoably(word => word.clips[position] = clip, source: source)
}

pub fn remove_clip(position: Size) {
  alter_word_undoably(word => { _ = word.clips.remove(position) })
  history.begin_edition()
}

fn alter_word_undoably(alter: fn(edit Word), source: Text? = none) -> ignorable Bool {
  var next = copy store.notebook
  alter(edit next.words[store.notebook.open])
  save_undoably(next, source: source)
}

pub fn set_threshold(threshold: Threshold) {
  save_undoably(Notebook { ..store.notebook, threshold }, source: "threshold")
}

pub fn alter_rows(alter: fn(edit List<Row>), source: Text? = none) {
  var next = copy store.notebook
  alter(edit next.rows)
  save_undoably(next, source: source)
}

// Returns false if the correction was refused because this tab was behind.
pub fn correct_sound(step: Size, sound: Stretch, typed: Str) -> Bool {
  save_undoably(correct(store.notebook, step, sound, typed))
}
