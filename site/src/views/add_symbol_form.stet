// Puts a symbol in the table for the unknown sound at the playhead.
import ../rules/symbols { set_symbol }
import ../rules/typing { SymbolRefusal, symbol_from }
import ../state/edits
import ../state/scene

pub view AddSymbolForm() {
  var typed = ""
  var refused: SymbolRefusal? = none

  fn add() {
    (pose, symbol) = (scene.pose, symbol_from(@typed))
    edits.alter_rows(rows => set_symbol(edit rows, pose, symbol))
  }

  <form on.submit={add() catch refusal { @refused = refusal }}>
    <input
      class="ipa"
      aria-label="Symbol for this sound"
      aria-invalid={@refused is not none}
      aria-describedby="add-symbol-refusal"
      autocapitalize="off"
      value={edit @typed}
      on.input={@refused = none}
    />
    <button class="small" disabled={@typed.is_blank()}>"Add to the table"</button>
  </form>
  <p id="add-symbol-refusal" class="refusal danger" role="alert">
    if @refused is some(refusal) { {refusal.reason} }
  </p>
}
