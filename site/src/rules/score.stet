// A score is a list of gestures that are placed in time, by an arrangement or by a blend of two.
// It's all that a transcription sees.
import ./gestures { Gesture, Pose, order_is_ignored }

pub const timeline_ms = 700

// Time is counted in hundredths of a millisecond, so that a blend by any whole percentage is exact.
// If it were rounded, a stretch near the threshold would flicker in and out of the transcription.
pub const ticks_per_ms = 100
pub const last_tick = timeline_ms * ticks_per_ms

pub type Tick = Int where 0 <= it <= last_tick

// The gesture is held from `start` until just before `end`.
pub data Placed { gesture: Gesture, start: Tick, end: Tick }

pub fn Placed.covers(self, time: Int) -> Bool { @start <= time < @end }

pub fn is_made(score: [Placed], gesture: Gesture, time: Int) -> Bool {
  claim result == any placed in score {
    placed.gesture == gesture and placed.start <= time < placed.end
  }

  score.any(placed => placed.gesture == gesture and placed.covers(time))
}

pub fn pose_at(score: [Placed], time: Int) -> Pose {
  // The mouth is at rest just when no gesture is being held.
  claim (result == Pose {}) == every placed in score { time < placed.start or placed.end <= time }

  Pose.of(Gesture.all.filter(gesture => is_made(score, gesture, time)))
}

// The pose comes from all the gestures that are being held at that time, and from no others.
pub proof fn pose_is_of_held_gestures(score: [Placed], time: Int, held: [Gesture]) {
  require every gesture: Gesture { held.has(gesture) == is_made(score, gesture, time) }
  claim pose_at(score, time) == Pose.of(held)

  made = Gesture.all.filter(gesture => is_made(score, gesture, time))
  order_is_ignored(made, held)
}

// The first time after `time` at which a gesture starts or ends, or else the end of the timeline.
pub fn next_edge(score: [Placed], time: Tick) -> Tick {
  require time < last_tick
  claim result > time
  claim every later in time..result { pose_at(score, later) == pose_at(score, time) }

  var next: Tick = last_tick
  for at, placed in score {
    invariant every seen in score[..at] {
      not (time < seen.start < next) and not (time < seen.end < next)
    }

    if time < placed.start < next { next = placed.start }
    if time < placed.end < next { next = placed.end }
  }

  prove every later in time..next { pose_at(score, later) == pose_at(score, time) } by {
    same_gestures_same_pose(score, later, score, time)
  }

  next
}

pub proof fn same_gestures_same_pose(one: [Placed], time: Int, other: [Placed], other_time: Int) {
  require every gesture: Gesture {
    is_made(one, gesture, time) == is_made(other, gesture, other_time)
  }

  claim pose_at(one, time) == pose_at(other, other_time)

  filter_same(
    Gesture.all,
    gesture => is_made(one, gesture, time),
    gesture => is_made(other, gesture, other_time),
  )
}
