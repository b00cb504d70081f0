// The field that opens on a sound, to correct its symbol.
import browser
import icons { Icon }
import widgets/floating
import ../rules/stretches { Stretch }
import ../state/correction
import ../state/touch
import ./entry { Entry, EntryInput, RefusalAlert }

// The gap is the strip's height, so the box starts at the top of the sound and lies over it.
const over_the_sound = floating.Placement { align: :center, gap: -62 }

pub view CorrectionField(sound: Stretch) {
  var entry = Entry { typed: if sound.reading is :symbol(symbol) { symbol } else { "" } }

  // Losing the focus doesn't close it, since a symbol often has to be fetched from another window.
  task close_on_press_outside {
    loop {
      await Window.wait_for_press_outside("#correction")
      if await touch.wait_for_lift() { return correction.cancel() }
    }
  }

  <floating.Panel
    id="correction"
    anchor={:element(".sound.correcting")}
    placement={over_the_sound}
    on.placed={Window.focus("correction-symbol")}
  >
    <form
      on.submit={correction.accept(@entry.typed) catch refusal { @entry.refusal = refusal.reason }}
    >
      <button
        type="button"
        class="ghost icon small"
        aria-label="Cancel"
        on.click={correction.finish()}
      >
        <Icon name={icons.x}/>
      </button>
      <EntryInput
        id="correction-symbol"
        class="ipa"
        aria-label="Symbol"
        aria-invalid={@entry.refusal is not none}
        aria-describedby="correction-refusal correction-reach"
        autocomplete="off"
        autocapitalize="off"
        spellcheck="false"
        entry={edit @entry}
        on.mount={
          // The field is still empty as it appears.
          await next_draw()
          element.select()
        }
      />
      <button class="primary icon small" aria-label="Accept"><Icon name={icons.check}/></button>
      <RefusalAlert id="correction-refusal" entry={@entry}/>
      <p id="correction-reach" class="hint">"A correction changes the table for every word."</p>
    </form>
  </floating.Panel>
}
