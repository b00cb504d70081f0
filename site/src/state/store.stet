// The notebook, which is kept in the browser.
import storage
import ../rules/notebook { Notebook }
import ../rules/transcript { Threshold }

live slot = storage.slot("notebook", Notebook())

pub live saved = @slot.value
pub live current = @saved.words[@saved.open]
pub live rows = @saved.rows
pub live threshold: Threshold = @saved.threshold

pub fn open_word(position: Size) { @slot.set(Notebook { ..@saved, open: position }) }

pub fn set_threshold(threshold: Threshold) { @slot.set(Notebook { ..@saved, threshold }) }
