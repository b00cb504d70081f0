// What the mouth is saying at the playhead.
import icons { Icon }
import ../rules/correcting { sound_at }
import ../rules/gestures { Track }
import ../rules/symbols { look_up }
import ../state/correction
import ../state/scene
import ../state/store
import ./add_symbol_form { AddSymbolForm }
import ./scale { whole_ms }

pub view Readout() {
  live reading = look_up(store.rows, scene.pose)
  live made = Track.all.filter_map(track => scene.pose.on(track)).map(gesture => gesture.title())
  live brief = scene.brief_stretches.filter(it => it.start <= scene.tick < it.end)

  <div class="readout">
    <b class="ipa" class.faint={not @brief.is_empty()}>{@reading.text()}</b>
    <div>
      <p class="pose">
        if @made.is_empty() { "Silence" } else { {@made.join(" · ")} }
      </p>
      if @brief.first() is some(stretch) {
        <p class="hint">"At {whole_ms(stretch.length())} ms, this is too brief to count."</p>
      }
      if @reading is :unknown(_) {
        <p class="hint">"Unknown: it isn’t in the table."</p>
        <AddSymbolForm key={@made.join(" ")}/>
      }
    </div>
  </div>
  <CorrectButton/>
}

view CorrectButton() {
  <div class="correct">
    if sound_at(scene.sounds, scene.tick) is some(sound) {
      <button
        id="correct"
        class="small"
        on.click={
          correction.begin(sound, "correct")
          Window.scroll_into_view("sounds")
        }
      >
        <Icon name={icons.pencil}/>"Correct the symbol"
      </button>
    }
  </div>
}
