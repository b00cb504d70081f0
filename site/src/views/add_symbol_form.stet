// Puts a symbol in the table for the unknown sound at the playhead.
import ../rules/symbols { set_symbol }
import ../rules/typing { symbol_from }
import ../state/edits
import ../state/scene
import ./entry { Entry, EntryInput, RefusalAlert }

pub view AddSymbolForm() {
  var entry = Entry {}

  fn add() {
    (pose, symbol) = (scene.pose, symbol_from(@entry.typed))
    edits.alter_rows(rows => set_symbol(edit rows, pose, symbol))
  }

  <form on.submit={add() catch refusal { @entry.refusal = refusal.reason }}>
    <EntryInput
      class="ipa"
      aria-label="Symbol for this sound"
      aria-invalid={@entry.refusal is not none}
      aria-describedby="add-symbol-refusal"
      autocapitalize="off"
      entry={edit @entry}
    />
    <button class="small" disabled={@entry.typed.is_blank()}>"Add to the table"</button>
  </form>
  <RefusalAlert id="add-symbol-refusal" entry={@entry}/>
}
