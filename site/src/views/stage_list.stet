// The stages of each change, with the events that begin them.
import ../rules/chain { Link, step_of }
import ../rules/events { SoundEvent, events_at }
import ../rules/stages { Stage }
import ../state/scene
import ../state/store

pub view StageList() {
  for change, link in scene.links key change { <StageGroup change={change} link={link}/> }
}

view StageGroup(change: Size, link: Link) {
  <div class="group" role="group" aria-label={store.current.title_of(change)}>
    <h3>{store.current.title_of(change)}</h3>
    <ol class="stages">
      for at, stage in link.stages key at {
        <li><StageButton change={change} link={link} stage={stage}/></li>
      }
    </ol>
    if link.stages.size == 1 {
      newer = store.current.ends_of(change).1
      <p class="hint">
        "No sound changes yet. Slide a clip in {newer}, or lower the shortest sound."
      </p>
    }
  </div>
}

view StageButton(change: Size, link: Link, stage: Stage) {
  live arrived = events_at(link.slides, stage.first, store.rows, store.threshold)

  <button
    class="plain stage"
    aria-current={scene.is_in_stage(stage, change)}
    on.click={scene.blend_to(step_of(change) + stage.first)}
  >
    <b class="ipa">"[{stage.spelling}]"</b>
    <span class="range number">
      if stage.first == stage.last { "{stage.first}%" } else { "{stage.first}–{stage.last}%" }
    </span>
    <span class="events">
      if stage.first == 0 {
        <span class="muted">"the {store.current.ends_of(change).0} arrangement"</span>
      }
      for at, told in @arrived key at { <EventTag told={told}/> }
    </span>
  </button>
}

view EventTag(told: SoundEvent) {
  <span class="event kind-{told.kind.name}">
    if told.symbol is some(symbol) { "[{symbol}] " } else { "a pause " }
    {told.kind.label}
    if told.into is some(heir) { " into [{heir}]" }
  </span>
}
