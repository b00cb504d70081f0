// Everything that a researcher has made. It's what is saved and undone.
import json { Json }
import ./examples { examples }
import ./names { ArrangementRefusal }
import ./standard_table { standard_rows }
import ./symbols { Row }
import ./transcript { Threshold, least_threshold_ms }
import ./typing { tidy_symbol }
import ./word { Word }

// Earlier versions of the page saved thresholds as low as 5 ms, and their notebooks still open.
pub type SavedThreshold = Int where 5 <= it <= 100

// `open` is the position of the word that's on the timeline.
pub data Notebook { words: List<Word>, open: Size, rows: List<Row>, threshold: SavedThreshold }
  where open < words.size

pub Notebook is Json { is_saved = true }

pub fn Notebook.new() -> Notebook {
  Notebook { words: examples, open: 0, rows: standard_rows, threshold: 30 }
}

// Earlier versions of the page saved symbols just as they were typed.
pub fn Notebook.read(text: Str) -> Notebook? {
  spec saved = json.try_decode<Notebook>(text)
  claim (result is none) == (saved is none)

  // Only the form of its symbols changes, so none is lost for being one that's now refused.
  claim if result is some(opened) and saved is some(was) {
    opened == Notebook { ..was, rows: opened.rows }
      and opened.rows.size == was.rows.size
      and every at, row in opened.rows {
        row.patterns == was.rows[at].patterns and every column in 0..4 {
          row.symbols[column] == tidy_symbol(was.rows[at].symbols[column])
        }
      }
  }

  var notebook = try json.try_decode<Notebook>(text)
  for edit row in notebook.rows {
    for edit symbol in row.symbols { symbol = tidy_symbol(symbol) }
  }

  notebook
}

pub fn Notebook.threshold_in_use(self) -> Threshold {
  claim result == if @threshold < 10 { 10 } else { @threshold }

  max(@threshold, least_threshold_ms)
}

// Whether two notebooks hold the same work, whichever word each has open.
pub fn Notebook.has_same_work(self, other: Notebook) -> Bool {
  Notebook { ..self, open: 0 } == Notebook { ..other, open: 0 }
}

// Opens the word that's been edited or added since `before`, if there is one.
pub fn Notebook.opened_at_edit(self, before: Notebook) -> Notebook {
  if @words.size < before.words.size { return self }
  for at, word in @words {
    if before.words.get(at) != word { return Notebook { ..self, open: at } }
  }

  self
}

// Gives a new title and note to `word`, and opens it. It was at `position` when they were typed,
// but another tab may since have moved or edited it. If it's gone or renamed, it's added again.
pub fn Notebook.described(self, word: Word, position: Size, title: Str, note: Str) -> Notebook {
  claim result.words[result.open].title == title and result.words[result.open].note == note
  claim if @words.get(position) == word { result.open == position }
  claim result.rows == @rows and result.threshold == @threshold

  // No word or clip is lost, and no title or note other than those that the writer saw.
  claim result.words.size >= @words.size
  claim every at, other in @words {
    result.words[at] == other
      or (at == result.open
        and result.words[at].clips == other.clips
        and other.title == word.title
        and other.note == word.note)
  }

  open = if @words.get(position) == word {
    position
  } else {
    @words.find(word)
      else @words.find_where(other => other.title == word.title and other.note == word.note)
      else @words.size
  }

  var words = copy @words
  if open == words.size { words.push(word) }
  words[open].title = title
  words[open].note = note
  Notebook { ..self, words, open }
}

// Puts `next` in the place of `seen`, from which it was made, and opens it. If another tab has
// moved or edited that word since, this would erase its work or change some other word.
pub fn Notebook.replacing(self, seen: Word, position: Size, next: Word) -> Notebook {
  claim succeeds == (@words.get(position) == seen)
  claim if succeeds {
    result.open == position
      and result.rows == @rows
      and result.threshold == @threshold
      and result.words.size == @words.size
      and every at, word in @words {
        result.words[at] == if at == position { next } else { word }
      }
  }

  if @words.get(position) != seen { fail ArrangementRefusal.word_changed }
  var words = copy @words
  words[position] = next
  Notebook { ..self, words, open: position }
}
