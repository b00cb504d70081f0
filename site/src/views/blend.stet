// The controls that go from the older arrangement to the newer, and the stages on the way.
import icons { Icon }
import ../rules/changes { Change, changes_at }
import ../rules/stages { Stage }
import ../rules/word { Percent }
import ../state/scene
import ../state/store

pub view BlendBar() {
  live is_playing = scene.play_change.running

  <div class="blend">
    <ArrangementButton at={0}/>
    <div class="slider">
      <div class="band" aria-hidden="true">
        for stage in scene.history {
          <span
            class="ipa"
            class.current={stage.has(scene.percent)}
            style.flex-grow={stage.last + 1 - stage.first}
          >
            {stage.spelling}
          </span>
        }
      </div>
      <input
        type="range"
        aria-label="Blend"
        min="0"
        max="100"
        value={scene.percent}
        on.input={scene.blend_to(value)}
      />
    </div>
    <ArrangementButton at={1}/>
    <span class="percent number">"{scene.percent}%"</span>
    <button
      class="primary play"
      on.click={if @is_playing { scene.blend_to(scene.percent) } else { scene.play_change() }}
    >
      if @is_playing {
        <Icon name={icons.pause}/>"Pause"
      } else {
        <Icon name={icons.play}/>"Play the change"
      }
    </button>
  </div>
}

view ArrangementButton(at: Size) {
  <button
    class="era"
    aria-pressed={scene.percent == Percent(at * 100)}
    on.click={scene.blend_to(Percent(at * 100))}
  >
    {store.current.arrangements[at]}
  </button>
}

pub view StageList() {
  <ol class="stages">
    for at, stage in scene.history key at {
      <li><StageButton stage={stage}/></li>
    }
  </ol>
  if scene.history.size == 1 {
    <p class="hint">
      "No sound changes yet. Slide a clip in the newer arrangement, or lower the shortest sound."
    </p>
  }
}

view StageButton(stage: Stage) {
  live arrived = changes_at(scene.clips, stage.first, store.rows, store.threshold)

  <button
    class="plain stage"
    aria-current={stage.has(scene.percent)}
    on.click={scene.blend_to(stage.first)}
  >
    <b class="ipa">"[{stage.spelling}]"</b>
    <span class="range number">
      if stage.first == stage.last { "{stage.first}%" } else { "{stage.first}–{stage.last}%" }
    </span>
    <span class="changes">
      if stage.first == 0 { <span class="muted">"the older arrangement"</span> }
      for at, change in @arrived key at { <ChangeTag change={change}/> }
    </span>
  </button>
}

view ChangeTag(change: Change) {
  <span class="change kind-{change.kind.name}">
    if change.symbol is some(symbol) { "[{symbol}] " } else { "a pause " }
    {change.kind.label}
    if change.into is some(heir) { " into [{heir}]" }
  </span>
}
