// Proves where each sound starts and ends, in terms of what the mouth does at each instant.
import ./score { Placed, Tick, last_tick, ticks_per_ms }
import ./stretches { Stretch, find_stretches, is_cut_of, reading_at }
import ./symbols { Row }
import ./transcript { Threshold, transcribe }

spec fn is_steady(score: [Placed], rows: [Row], start: Tick, end: Tick) -> Bool {
  every time in start..end {
    reading_at(score, rows, time) == reading_at(score, rows, start)
  }
}

// Whatever is held for at least the threshold is shown as one sound for all of that time, and no
// other sound takes up any of it. So a sound is never cut short, nor drawn out over another.
pub proof fn held_reading_is_shown(
  score: [Placed],
  rows: [Row],
  threshold: Threshold,
  start: Tick,
  end: Tick,
) {
  require end - start >= threshold * ticks_per_ms and is_steady(score, rows, start, end)

  spec sounds = transcribe(score, rows, threshold)
  spec held = reading_at(score, rows, start)
  claim any sound in sounds {
    sound.reading == held and sound.start <= start and end <= sound.end
  }

  claim every sound in sounds {
    sound.reading == held or sound.end <= start or end <= sound.start
  }

  cut = find_stretches(score, rows)
  steady_time_is_uncut(cut, score, rows, start, end, 0)
}

// A time that reads the same throughout lies within one stretch, which is no earlier than `at`.
proof fn steady_time_is_uncut(
  cut: [Stretch],
  score: [Placed],
  rows: [Row],
  start: Tick,
  end: Tick,
  at: Size,
) {
  require is_cut_of(cut, score, rows, last_tick)
  require at < cut.size and cut[at].start <= start < end
  require is_steady(score, rows, start, end)
  claim any stretch in cut {
    stretch.reading == reading_at(score, rows, start)
      and stretch.start <= start
      and end <= stretch.end
  }

  if cut[at].end <= start {
    steady_time_is_uncut(cut, score, rows, start, end, at + 1)
  } else {
    prove if cut[at].end < last_tick {
      reading_at(score, rows, cut[at + 1].start) != cut[at].reading
    }
  }
}
