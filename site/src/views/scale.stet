// The measures and colors that several views share.
import ../rules/gestures { Pose, Track }
import ../rules/hearing { counts_in }
import ../rules/score { last_tick, ticks_per_ms, timeline_ms }
import ../rules/symbols { Part, Row }
import ../rules/word { Ms }

// A time or a length, as a percentage of the timeline's width.
pub fn across(ticks: Int) -> F64 { F64(ticks) * 100.0 / F64(last_tick) }

// The time under a pointer, in an element that's as wide as the timeline.
pub fn time_under(event: PointerEvent) -> Ms {
  (event.x / event.width * F64(timeline_ms)).round().to_int_clamped(0, timeline_ms)
}

// This rounds down, so that a stretch that's just under the threshold never seems to reach it.
pub fn whole_ms(ticks: Int) -> Int { ticks / ticks_per_ms }

// A sound takes the color of the track that does most to make it.
pub fn main_track(pose: Pose, rows: [Row]) -> Track {
  maker = Part.all.first_where(part => {
    pose.on(part.track) is some(gesture)
      and gesture != :lips_rounded
      and counts_in(gesture, pose, rows)
  })

  maker?.track else :body
}
