// Works out which gestures can be heard, and which are masked by others.
import ./gestures { Gesture, Pose }
import ./score { Placed, Tick, is_made, next_edge, pose_at, ticks_per_ms }
import ./stretches { Stretch, reading_at }
import ./symbols { Part, Reading, Row, find_row, look_up }
import ./transcript { Threshold, transcribe }

// Whether the table takes any notice of a gesture that's part of this pose.
pub fn counts_in(gesture: Gesture, pose: Pose, rows: [Row]) -> Bool {
  spec used = find_row(rows, pose)
  claim result == match gesture.track {
    :lips => pose.lips == gesture and is_asked_about(rows, used, 0)
    :tip => pose.tip == gesture and is_asked_about(rows, used, 1)
    :back => pose.back == gesture and is_asked_about(rows, used, 2)
    :body => is_asked_about(rows, used, 3)
    :nose | :voice => true
  }

  // The nose and the voice always choose the column.
  part = Part.all.first_where(part => part.track == gesture.track) else return true

  // Every vowel has a share in a blend, but on the other tracks only the tightest gesture counts.
  if part != :body and pose.on(part.track) != gesture { return false }
  position = find_row(rows, pose) else return true
  rows[position].pattern(part) != :anything
}

// Where no row fits, any part of the mouth might matter.
spec fn is_asked_about(rows: [Row], used: Size?, pattern: Int) -> Bool {
  at = used else return true
  rows[at].patterns[pattern] != :anything
}

// A sound can span a brief interruption, and what happens during that isn't heard.
pub fn is_heard_as(gesture: Gesture, reading: Reading, pose: Pose, rows: [Row]) -> Bool {
  look_up(rows, pose) == reading and counts_in(gesture, pose, rows)
}

pub fn is_heard_in(placed: Placed, stretch: Stretch, score: [Placed], rows: [Row]) -> Bool {
  claim result == any time in max(placed.start, stretch.start)..min(placed.end, stretch.end) {
    is_heard_as(placed.gesture, stretch.reading, pose_at(score, time), rows)
  }

  var time: Tick = max(placed.start, stretch.start)
  while time < min(placed.end, stretch.end) {
    if is_heard_as(placed.gesture, stretch.reading, pose_at(score, time), rows) { return true }

    time = next_edge(score, time)
  }

  false
}

// Whether a tighter clip on the gesture's track is held, or the row in use has "any" for that
// track.
pub spec fn is_covered_at(gesture: Gesture, time: Int, score: [Placed], rows: [Row]) -> Bool {
  used = find_row(rows, pose_at(score, time))
  is_under_another = any over in score {
    over.covers(time) and over.gesture.track == gesture.track and Int(over.gesture) < Int(gesture)
  }

  match gesture.track {
    :lips => is_under_another or not is_asked_about(rows, used, 0)
    :tip => is_under_another or not is_asked_about(rows, used, 1)
    :back => is_under_another or not is_asked_about(rows, used, 2)
    :body => not is_asked_about(rows, used, 3)
    :nose | :voice => false
  }
}

// A gesture that's being held is covered just when it doesn't count, which is quicker to ask.
pub fn is_ever_covered(placed: Placed, score: [Placed], rows: [Row]) -> Bool {
  proved require score.has(placed)
  claim result
    == any time in placed.start..placed.end { is_covered_at(placed.gesture, time, score, rows) }

  prove every time in placed.start..placed.end {
    is_covered_at(placed.gesture, time, score, rows)
      == not counts_in(placed.gesture, pose_at(score, time), rows)
  } by {
    held_gesture_counts_unless_covered(placed.gesture, time, score, rows)
  }

  var time: Tick = placed.start
  while time < placed.end {
    if not counts_in(placed.gesture, pose_at(score, time), rows) { return true }
    time = next_edge(score, time)
  }

  false
}

pub proof fn held_gesture_counts_unless_covered(
  gesture: Gesture,
  time: Int,
  score: [Placed],
  rows: [Row],
) {
  require is_made(score, gesture, time)
  claim counts_in(gesture, pose_at(score, time), rows)
    == not is_covered_at(gesture, time, score, rows)
}

// Says of each gesture whether it's hidden: held long enough to be a sound, heard in none, and
// covered for some of its time.
pub fn find_hidden(score: [Placed], rows: [Row], threshold_ms: Threshold) -> List<Bool> {
  claim result.size == score.size
  claim every at, placed in score {
    result[at]
      == (placed.end - placed.start >= threshold_ms * ticks_per_ms
        and any time in placed.start..placed.end {
          is_covered_at(placed.gesture, time, score, rows)
        }
        and every sound in transcribe(score, rows, threshold_ms) {
          every time in max(placed.start, sound.start)..min(placed.end, sound.end) {
            reading_at(score, rows, time) != sound.reading
              or not counts_in(placed.gesture, pose_at(score, time), rows)
          }
        })
  }

  least = threshold_ms * ticks_per_ms
  sounds = transcribe(score, rows, threshold_ms)
  score.map(placed => {
    placed.end - placed.start >= least
      and not sounds.any(sound => is_heard_in(placed, sound, score, rows))
      and is_ever_covered(placed, score, rows)
  })
}
