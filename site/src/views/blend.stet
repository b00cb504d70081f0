// The controls that go through the chain of changes, and the stages on the way.
import icons { Icon }
import ../rules/chain { Link, step_of }
import ../rules/events { SoundEvent, events_at }
import ../rules/stages { Stage }
import ../state/scene
import ../state/store
import ./arrangements { Arrangements }
import ./range_input { RangeInput }

pub view BlendBar() {
  live is_playing = scene.play_change.running

  <div class="blend">
    <Arrangements/>
    <Slider/>
    <button
      class="primary play"
      on.click={if @is_playing { scene.blend_to(scene.step) } else { scene.play_change() }}
    >
      if @is_playing {
        <Icon name={icons.pause}/>"Pause"
      } else {
        <Icon name={icons.play}/>"Play the change"
      }
    </button>
    // A long chain has more steps than a small slider has pixels.
    <button
      class="icon"
      aria-label="Back 1%"
      aria-disabled={scene.step == 0}
      on.click={if scene.step > 0 { scene.blend_to(scene.step - 1) }}
    >
      <Icon name={icons.chevron_left}/>
    </button>
    <button
      class="icon"
      aria-label="Forward 1%"
      aria-disabled={scene.step == scene.end}
      on.click={if scene.step < scene.end { scene.blend_to(scene.step + 1) }}
    >
      <Icon name={icons.chevron_right}/>
    </button>
    <Whereabouts/>
  </div>
}

view Slider() {
  <div class="slider">
    <div class="band" aria-hidden="true">
      for change, link in scene.links key change {
        <div>
          for stage in link.stages {
            <span
              class="ipa"
              class.current={is_current(stage, change)}
              style.flex-grow={stage.last + 1 - stage.first}
            >
              <i>{stage.spelling}</i>
            </span>
          }
        </div>
      }
    </div>
    <RangeInput
      aria-label="Blend"
      aria-valuetext="{heading(scene.place.change)}, {scene.place.percent}%"
      min="0"
      max={scene.end}
      position={scene.step}
      on.slide={scene.blend_to(value)}
    />
    <div class="marks" aria-hidden="true">
      for at in 0..=scene.links.size { <span>"{at + 1}"</span> }
    </div>
  </div>
}

pub view Whereabouts() {
  <p class="whereabouts">
    "{heading(scene.place.change)} " <b class="percent number">"{scene.place.percent}%"</b>
  </p>
}

fn heading(change: Size) -> Text {
  (older, newer) = store.current.ends_of(change)
  "{older} → {newer}"
}

// At an arrangement between two changes, that's true of a stage in each.
fn is_current(stage: Stage, change: Size) -> Bool { stage.has(scene.step - step_of(change)) }

pub view StageList() {
  for change, link in scene.links key change { <StageGroup change={change} link={link}/> }
}

view StageGroup(change: Size, link: Link) {
  <div class="group" role="group" aria-label={heading(change)}>
    <h3>{heading(change)}</h3>
    <ol class="stages">
      for at, stage in link.stages key at {
        <li><StageButton change={change} link={link} stage={stage}/></li>
      }
    </ol>
    if link.stages.size == 1 {
      newer = store.current.ends_of(change).1
      <p class="hint">
        "No sound changes yet. Slide a clip in {newer}, or lower the shortest sound."
      </p>
    }
  </div>
}

view StageButton(change: Size, link: Link, stage: Stage) {
  live arrived = events_at(link.slides, stage.first, store.rows, store.threshold)

  <button
    class="plain stage"
    aria-current={is_current(stage, change)}
    on.click={scene.blend_to(step_of(change) + stage.first)}
  >
    <b class="ipa">"[{stage.spelling}]"</b>
    <span class="range number">
      if stage.first == stage.last { "{stage.first}%" } else { "{stage.first}–{stage.last}%" }
    </span>
    <span class="events">
      if stage.first == 0 {
        <span class="muted">"the {store.current.ends_of(change).0} arrangement"</span>
      }
      for at, told in @arrived key at { <EventTag told={told}/> }
    </span>
  </button>
}

view EventTag(told: SoundEvent) {
  <span class="event kind-{told.kind.name}">
    if told.symbol is some(symbol) { "[{symbol}] " } else { "a pause " }
    {told.kind.label}
    if told.into is some(heir) { " into [{heir}]" }
  </span>
}
