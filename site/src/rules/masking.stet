// Proves that the plainest cases of masking come out as a phonetician would expect.
import ./events { events_at, symbol_of }
import ./faithful { is_fate_of }
import ./hearing {
  counts_in, find_hidden, held_gesture_counts_unless_covered, is_covered_at, is_heard_in,
}
import ./score { Placed, Tick, pose_at, ticks_per_ms }
import ./symbols { Part, Row, find_row }
import ./timing { held_reading_is_shown }
import ./transcript { Threshold, spoken, transcribe }
import ./word { Percent, Slide, blend }

// If a row that asks for a clip's gesture is in use for the threshold, the clip isn't hidden.
pub proof fn clip_that_makes_a_sound_is_heard(
  score: [Placed],
  rows: [Row],
  threshold: Threshold,
  clip: Size,
  start: Tick,
  end: Tick,
  row: Size,
  part: Part,
) {
  require clip < score.size and row < rows.size
  require score[clip].start <= start < score[clip].end
  require end - start >= threshold * ticks_per_ms
  require every time in start..end { pose_at(score, time) == pose_at(score, start) }
  require find_row(rows, pose_at(score, start)) == row
  require part.track == score[clip].gesture.track
    and rows[row].pattern(part) == :only(score[clip].gesture)
  claim not find_hidden(score, rows, threshold)[clip]

  held_reading_is_shown(score, rows, threshold, start, end)
}

// A clip that lasts, but is wholly under a tighter one on its track, is hidden whatever the table.
pub proof fn covered_clip_is_hidden(
  score: [Placed],
  rows: [Row],
  threshold: Threshold,
  clip: Size,
  cover: Size,
) {
  require clip < score.size and cover < score.size

  spec (under, over) = (score[clip], score[cover])

  require under.gesture.track is :lips | :tip | :back and over.gesture.track == under.gesture.track
  require Int(over.gesture) < Int(under.gesture)
  require over.start <= under.start and under.end <= over.end
  require under.end - under.start >= threshold * ticks_per_ms

  claim find_hidden(score, rows, threshold)[clip]

  prove is_covered_at(under.gesture, under.start, score, rows)
  prove every time in under.start..under.end {
    not counts_in(under.gesture, pose_at(score, time), rows)
  } by {
    held_gesture_counts_unless_covered(under.gesture, time, score, rows)
  }
}

// The nose and the voice are never hidden, and nor is any other clip that nothing covers.
pub proof fn clip_in_the_clear_is_not_hidden(
  score: [Placed],
  rows: [Row],
  threshold: Threshold,
  clip: Size,
) {
  require clip < score.size

  spec clear = score[clip]

  require clear.gesture.track is :nose | :voice
    or every time in clear.start..clear.end { not is_covered_at(clear.gesture, time, score, rows) }

  claim not find_hidden(score, rows, threshold)[clip]
}

// A sound is only listed as hidden if one of the clips that made it is marked hidden at that step.
pub proof fn hidden_sound_has_a_hidden_clip(
  slides: [Slide],
  rows: [Row],
  threshold: Threshold,
  percent: Percent,
  at: Size,
) {
  spec told = events_at(slides, percent, rows, threshold)

  require percent > 0 and at < told.size and told[at].kind == :hidden

  spec before = blend(slides, percent - 1)
  claim any sound in spoken(transcribe(before, rows, threshold)) {
    symbol_of(sound) == told[at].symbol and any clip in 0..slides.size {
      is_heard_in(before[clip], sound, before, rows)
        and find_hidden(blend(slides, percent), rows, threshold)[clip]
    }
  }

  unfold is_fate_of
}
