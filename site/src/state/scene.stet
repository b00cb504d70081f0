// Where the researcher is looking, in time and in the blend, and what can be heard there.
import ../rules/arrangement { Tick, pose_at, ticks_per_ms }
import ../rules/hearing { find_hidden }
import ../rules/stages { find_stages, follow_blend }
import ../rules/stretches { find_stretches }
import ../rules/transcript { spell }
import ../rules/word { Ms, Percent, blend }
import ./editor
import ./store

// The page opens on the d that the first example gains.
pub var percent: Percent = 100
pub var time_ms: Ms = 388

pub live clips = editor.clips
pub live steps = follow_blend(@clips, store.rows, store.threshold)
pub live spellings = @steps.map(step => spell(step))
pub live history = find_stages(@spellings)

pub live blended = blend(@clips, @percent)
pub live sounds = @steps[@percent]
pub live hidden = find_hidden(@blended, store.rows, store.threshold)

pub live brief_stretches = find_stretches(@blended, store.rows)
  .filter(stretch => { stretch.length() < store.threshold * ticks_per_ms })

pub live tick: Tick = @time_ms * ticks_per_ms
pub live pose = pose_at(@blended, @tick)

pub fn blend_to(percent: Percent) {
  play_change.stop()
  @percent = percent
}

pub action play_change() {
  restart if running

  for step in 0..=100 {
    @percent = step
    await sleep(40ms)
  }
}

pub fn scrub_to(time_ms: Ms) { @time_ms = time_ms }
