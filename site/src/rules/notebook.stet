// Everything that a researcher has made. It's what is saved and undone.
import json { Json }
import ./examples { examples }
import ./standard_table { standard_rows }
import ./symbols { Row }
import ./transcript { Threshold }
import ./word { Word }

// `open` is the position of the word that's on the timeline.
pub data Notebook { words: List<Word>, open: Size, rows: List<Row>, threshold: Threshold }
  where open < words.size

pub Notebook is Json

pub fn Notebook.new() -> Notebook {
  Notebook { words: examples, open: 0, rows: standard_rows, threshold: 30 }
}
