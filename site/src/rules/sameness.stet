// Proves that the transcription comes only from the gestures.
import ./gestures { Gesture, Pose }
import ./score { Placed, Tick, is_made, last_tick, same_gestures_same_pose }
import ./stretches { Stretch, find_stretches, is_cut_of, reading_at }
import ./symbols { Row, look_up }
import ./transcript { Threshold, transcribe }

// Two scores that make the same gestures at the same times give the same sounds. It doesn't
// matter what order their clips are in, or whether a clip is repeated or cut in two.
pub proof fn same_gestures_same_sounds(
  one: [Placed],
  other: [Placed],
  rows: [Row],
  threshold: Threshold,
) {
  require every time: Tick {
    every gesture: Gesture { is_made(one, gesture, time) == is_made(other, gesture, time) }
  }

  claim transcribe(one, rows, threshold) == transcribe(other, rows, threshold)

  prove every time: Tick { reading_at(one, rows, time) == reading_at(other, rows, time) } by {
    same_gestures_same_pose(one, time, other, time)
  }

  first = find_stretches(one, rows)
  second = find_stretches(other, rows)
  cuts_agree(first, second, one, rows, rows, min(first.size, second.size))
}

// Whether two tables tell the same poses apart, however they write them.
pub spec fn divide_alike(rows: [Row], other_rows: [Row]) -> Bool {
  every one: Pose {
    every other: Pose {
      (look_up(rows, one) == look_up(rows, other))
        == (look_up(other_rows, one) == look_up(other_rows, other))
    }
  }
}

// Whether two stretches are at the same time, each as its own table reads it.
pub spec fn are_twins(
  one: Stretch,
  other: Stretch,
  score: [Placed],
  rows: [Row],
  other_rows: [Row],
) -> Bool {
  one.start == other.start
    and one.end == other.end
    and one.reading == reading_at(score, rows, one.start)
    and other.reading == reading_at(score, other_rows, one.start)
}

// There's only one way to cut a timeline, so two cuts agree on their first `count` stretches.
pub proof fn cuts_agree(
  first: [Stretch],
  second: [Stretch],
  score: [Placed],
  rows: [Row],
  other_rows: [Row],
  count: Size,
) {
  require is_cut_of(first, score, rows, last_tick)
    and is_cut_of(second, score, other_rows, last_tick)
  require divide_alike(rows, other_rows)
  require count <= first.size and count <= second.size
  claim every at in 0..count { are_twins(first[at], second[at], score, rows, other_rows) }

  if count > 0 {
    cuts_agree(first, second, score, rows, other_rows, count - 1)
    (a, b) = (first[count - 1], second[count - 1])
    prove a.start == b.start
    prove a.reading == reading_at(score, rows, a.start)
    prove b.reading == reading_at(score, other_rows, a.start)

    // If either ended sooner, the reading would change in the middle of the other.
    prove if a.end < last_tick { reading_at(score, rows, first[count].start) != a.reading }

    prove if b.end < last_tick {
      reading_at(score, other_rows, second[count].start) != b.reading
    }

    prove a.end == b.end
  }
}
