// The field that opens on a sound, to correct its symbol.
import browser
import icons { Icon }
import widgets/floating
import ../rules/stretches { Stretch }
import ../rules/typing { SymbolRefusal }
import ../state/correction
import ../state/touch

// The gap is the strip's height, so the box starts at the top of the sound and lies over it.
const over_the_sound = floating.Placement { align: :center, gap: -62 }

pub view CorrectionField(sound: Stretch) {
  var typed: Text = if sound.reading is :symbol(symbol) { symbol } else { "" }
  var refused: SymbolRefusal? = none

  // Losing the focus doesn't close it, since a symbol often has to be fetched from another window.
  task close_on_press_outside {
    loop {
      await Window.wait_for_press_outside("#correction")
      if await touch.wait_for_lift() { return correction.cancel() }
    }
  }

  <floating.Panel
    id="correction"
    anchor={:element(".sound.correcting")}
    placement={over_the_sound}
    on.placed={Window.focus("correction-symbol")}
  >
    <form on.submit={correction.accept(@typed) catch refusal { @refused = refusal }}>
      <button
        type="button"
        class="ghost icon small"
        aria-label="Cancel"
        on.click={correction.finish()}
      >
        <Icon name={icons.x}/>
      </button>
      <input
        id="correction-symbol"
        class="ipa"
        aria-label="Symbol"
        aria-invalid={@refused is not none}
        aria-describedby="correction-refusal correction-reach"
        autocomplete="off"
        autocapitalize="off"
        spellcheck="false"
        value={edit @typed}
        on.mount={element.select()}
        on.input={@refused = none}
      />
      <button class="primary icon small" aria-label="Accept"><Icon name={icons.check}/></button>
      <p id="correction-refusal" class="refusal danger" role="alert">
        if @refused is some(refusal) { {refusal.reason} }
      </p>
      <p id="correction-reach" class="hint">"A correction changes the table for every word."</p>
    </form>
  </floating.Panel>
}
