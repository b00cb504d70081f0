// Where the researcher is looking, in time and in the blend, and what can be heard there.
import widgets/toasts
import ../rules/arrangement { Tick, pose_at, ticks_per_ms }
import ../rules/hearing { find_hidden }
import ../rules/stages { find_stages, follow_blend }
import ../rules/stretches { find_stretches }
import ../rules/word { Ms, Percent, blend }
import ./editor
import ./store

// The page opens on the d that the first example gains.
pub var percent: Percent = 100
pub var time_ms: Ms = 388

pub live clips = editor.word.slides(0)
pub live steps = follow_blend(@clips, store.rows, store.threshold)
pub live history = find_stages(@steps)

pub live blended = blend(@clips, @percent)
pub live sounds = @steps[@percent]
pub live hidden = find_hidden(@blended, store.rows, store.threshold)

pub live brief_stretches = find_stretches(@blended, store.rows)
  .filter(stretch => { stretch.length() < store.threshold * ticks_per_ms })

pub live tick: Tick = @time_ms * ticks_per_ms
pub live pose = pose_at(@blended, @tick)

pub fn blend_to(percent: Percent) {
  play_change.stop()
  @percent = percent
}

pub action play_change() {
  restart if running

  for step in 0..=100 {
    @percent = step
    await sleep(40ms)
  }
}

pub fn scrub_to(time_ms: Ms) { @time_ms = time_ms }

// A blend is worked out from its two ends, so only those can be edited.
pub fn editable_arrangement() -> Size? {
  if @percent % 100 == 0 { return @percent / 100 }
  explain_blend()
  none
}

// This waits for its notice to go, so that a key that's held down doesn't pile them up.
action explain_blend() {
  skip if running

  toasts.show("This is a blend. Choose Older or Newer to change its clips.", duration: 4s)
  await sleep(4s)
}
