// Where the researcher is looking, in time and in the chain of changes, and what can be heard
// there.
import widgets/toasts
import ../rules/chain {
  Place, arrangement_at, follow_chain, join_steps, last_step, score_at, step_of,
}
import ../rules/hearing { find_hidden }
import ../rules/score { Tick, pose_at, ticks_per_ms }
import ../rules/stages { Stage }
import ../rules/stretches { find_stretches }
import ../rules/word { Ms, blend }
import ./editor
import ./store

// The page opens on the d that the first example gains.
var wanted_step: Size = step_of(1)
pub var time_ms: Ms = 388

// A word that's opened, or that loses an arrangement, may end before the step that was in view.
pub live end = last_step(store.current)
pub live step: Size = min(@wanted_step, @end)
pub live place = Place.of(@step)
pub live arrangement = arrangement_at(@step)

pub live links = follow_chain(editor.word, store.rows, store.threshold)
pub live steps = join_steps(@links)

// The clips, as they move in the change that's in view.
pub live slides = editor.word.slides(@place.change)
pub live blended = score_at(editor.word, @step)
pub live sounds = @steps[@step]
pub live hidden = find_hidden(@blended, store.rows, store.threshold)

pub live brief_stretches = find_stretches(@blended, store.rows)
  .filter(stretch => { stretch.length() < store.threshold * ticks_per_ms })

pub live tick: Tick = @time_ms * ticks_per_ms
pub live pose = pose_at(@blended, @tick)

// At an arrangement between two changes, that's true of a stage in each.
pub fn is_in_stage(stage: Stage, change: Size) -> Bool { stage.has(@step - step_of(change)) }

pub fn blend_to(step: Size) {
  play_change.stop()
  @wanted_step = step
}

pub fn pause() { blend_to(@step) }

pub action play_change() {
  restart if running

  @wanted_step = 0
  loop {
    await sleep(40ms)
    if @step == @end { return }
    @wanted_step = @step + 1
  }
}

pub fn scrub_to(time_ms: Ms) { @time_ms = time_ms }

// A blend is worked out from its two ends, so only those can be edited.
pub fn editable_arrangement(purpose: Str = "change its clips") -> Size? {
  if @arrangement is none {
    (older, newer) = store.current.ends_of(@place.change)
    explain("This is a blend. Choose {older} or {newer} to {purpose}.")
  }

  @arrangement
}

// This waits for its notice to go, so that a key that's held down doesn't pile them up.
pub action explain(reason: Text) {
  skip if running for reason

  toasts.show(reason, duration: 4s)
  await sleep(4s)
}
