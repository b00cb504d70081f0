// Typed text that may be refused when it's submitted. The reason shows until the text is changed.

pub data Entry { typed: Text = "", refusal: Text? = none }

pub view EntryInput(edit entry: Entry, ...input) {
  <input ... value={edit @entry.typed} on.input={@entry.refusal = none}/>
}

// It's drawn even when it's empty, so that a screen reader announces the reason when one comes.
pub view RefusalAlert(entry: Entry, ...p) {
  <p ... class="refusal danger" role="alert">
    if entry.refusal is some(reason) { {reason} }
  </p>
}
