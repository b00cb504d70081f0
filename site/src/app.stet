import widgets/tabs
import widgets/toasts
import ./rules/transcript { least_threshold_ms, most_threshold_ms }
import ./state/edits
import ./state/keys
import ./state/store
import ./views/blend_bar { BlendBar, Whereabouts }
import ./views/change_map { ChangeMap }
import ./views/failed_save { FailedSaveNotice }
import ./views/inspector { Inspector }
import ./views/masthead { Masthead }
import ./views/range_input { RangeInput }
import ./views/readout { Readout }
import ./views/side_view { SideView }
import ./views/stage_list { StageList }
import ./views/symbol_table { SymbolTable }
import ./views/timeline { Timeline }
import ./views/unread_notice { UnreadNotice }
import ./views/words { Headline, WordButtons, WordTabs }

view Page() {
  <div class="page" on.keydown={keys.run_shortcut(event)}>
    <Masthead/>
    <main>
      <UnreadNotice/>
      <div class="words"><WordTabs/><WordButtons/></div>
      <tabs.Panel id="words">
        <Headline/>
        <Desk/>
      </tabs.Panel>
    </main>
    <FailedSaveNotice/>
    <toasts.ToastList/>
  </div>
}

view Desk() {
  <div class="desk">
    <section class="panel" aria-label="Timeline">
      <BlendBar/>
      <Timeline/>
      <ThresholdField/>
      <Inspector/>
    </section>
    <section class="panel" aria-label="Mouth">
      <SideView/>
      <Readout/>
    </section>
    <section class="panel">
      <h2>"The whole change"</h2>
      <ChangeMap/>
      <Whereabouts/>
      <p class="hint">
        "Each line across is one step of the blend. Press anywhere to go to that moment."
      </p>
    </section>
    <section class="panel">
      <h2>"Stages"</h2>
      <StageList/>
    </section>
    <section class="panel full-width"><SymbolTable/></section>
  </div>
}

view ThresholdField() {
  <div class="threshold">
    <label for="threshold">"Shortest sound"</label>
    <RangeInput
      id="threshold"
      min={least_threshold_ms}
      max={most_threshold_ms}
      position={store.threshold}
      on.slide={edits.set_threshold(value)}
    />
    <p class="hint">
      <b class="number">"{store.threshold} ms"</b>
      " · Shorter stretches are hatched, and don’t count."
    </p>
  </div>
}
