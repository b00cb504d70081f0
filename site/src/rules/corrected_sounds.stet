// Proves what becomes of the sounds when some of the table's cells are given a new symbol.
import ./gestures { Pose }
import ./score { Placed, Tick, pose_at, ticks_per_ms }
import ./stretches { Stretch, reading_at }
import ./symbols { Reading, Row, look_up, read_alike, share_a_cell }
import ./timing { held_reading_is_shown }
import ./transcript { Threshold, transcribe }

pub spec fn is_symbol(reading: Reading, symbol: Str) -> Bool {
  reading is :symbol(shown) and shown == symbol
}

// Whether one of `sounds` has this symbol for all of the time that `was` took up.
pub spec fn shows(sounds: [Stretch], was: Stretch, symbol: Str) -> Bool {
  any sound in sounds {
    is_symbol(sound.reading, symbol) and sound.start <= was.start and was.end <= sound.end
  }
}

// Whether `rewritten` is `rows` with this symbol in the cells of these poses, and in no others.
pub spec fn is_correction(rows: [Row], rewritten: [Row], poses: [Pose], symbol: Str) -> Bool {
  every one: Pose {
    every other: Pose {
      share_a_cell(rewritten, one, other) == share_a_cell(rows, one, other)
    }
  }
    and every other: Pose {
      if any pose in poses { share_a_cell(rows, pose, other) } {
        is_symbol(look_up(rewritten, other), symbol)
      } else {
        read_alike(look_up(rewritten, other), look_up(rows, other))
      }
    }
}

// Whether the poses that had any other reading still read as they did, and are told apart as
// before.
pub spec fn spares_others(rows: [Row], rewritten: [Row], changed: Reading) -> Bool {
  every one: Pose {
    look_up(rows, one) == changed or read_alike(look_up(rewritten, one), look_up(rows, one))
  }
    and every one: Pose {
      every other: Pose {
        if look_up(rows, one) != changed and look_up(rows, other) != changed {
          (look_up(rewritten, one) == look_up(rewritten, other))
            == (look_up(rows, one) == look_up(rows, other))
        }
      }
    }
}

pub proof fn only_one_reading_changes(
  rows: [Row],
  rewritten: [Row],
  poses: [Pose],
  symbol: Str,
  changed: Reading,
) {
  require is_correction(rows, rewritten, poses, symbol)
  require every pose in poses { look_up(rows, pose) == changed }
  claim spares_others(rows, rewritten, changed)
  claim every pose in poses { is_symbol(look_up(rewritten, pose), symbol) }

  prove every one: Pose {
    every other: Pose { is_read_by_cell(rows, one, other) }
  } by {
    cell_decides(rows, one, other)
  }

  prove every one: Pose {
    every other: Pose { is_read_by_cell(rewritten, one, other) }
  } by {
    // The cells decide under the new table too.
    cell_decides(rewritten, one, other)
  }

  prove every one: Pose {
    look_up(rows, one) == changed or read_alike(look_up(rewritten, one), look_up(rows, one))
  }
}

// Poses in one cell read the same, and an unknown reading is had by no others.
spec fn is_read_by_cell(rows: [Row], one: Pose, other: Pose) -> Bool {
  if share_a_cell(rows, one, other) {
    look_up(rows, one) == look_up(rows, other)
  } else {
    look_up(rows, one) is not :unknown(_) or look_up(rows, one) != look_up(rows, other)
  }
}

proof fn cell_decides(rows: [Row], one: Pose, other: Pose) {
  claim is_read_by_cell(rows, one, other)
}

// A sound whose every pose has the new symbol is still one sound, whatever briefly interrupts it.
pub proof fn corrected_sound_stays_whole(
  score: [Placed],
  rows: [Row],
  rewritten: [Row],
  threshold: Threshold,
  was: Stretch,
  symbol: Str,
) {
  require transcribe(score, rows, threshold).has(was)
  require spares_others(rows, rewritten, was.reading)
  require every time in was.start..was.end {
    if reading_at(score, rows, time) == was.reading {
      is_symbol(reading_at(score, rewritten, time), symbol)
    }
  }

  claim shows(transcribe(score, rewritten, threshold), was, symbol)

  least = threshold * ticks_per_ms
  sounds = transcribe(score, rewritten, threshold)
  held_reading_is_shown(score, rewritten, threshold, was.start, was.start + least)
  held_reading_is_shown(score, rewritten, threshold, was.end - least, was.end)
  first = sounds.find_where(
    it => is_symbol(it.reading, symbol) and it.start <= was.start and was.start + least <= it.end
  ) else never
  last = sounds.find_where(
    it => is_symbol(it.reading, symbol) and it.start <= was.end - least and was.end <= it.end
  ) else never

  // A sound that came between its two ends would have lasted under the old table too.
  if first < last {
    between = sounds[first + 1]
    prove first + 1 < last and was.start <= between.start and between.end <= was.end
    prove every time in between.start..between.start + least {
      reading_at(score, rows, time) != was.reading
    }

    prove every time in between.start..between.start + least {
      reading_at(score, rows, time) == reading_at(score, rows, between.start)
    }

    held_reading_is_shown(score, rows, threshold, between.start, between.start + least)
  }
}

// A sound that had a different symbol still has it, in any word and at any step.
pub proof fn other_sound_keeps_its_symbol(
  score: [Placed],
  rows: [Row],
  rewritten: [Row],
  threshold: Threshold,
  changed: Reading,
  was: Stretch,
) {
  require spares_others(rows, rewritten, changed)
  require transcribe(score, rows, threshold).has(was) and was.reading != changed
  claim any sound in transcribe(score, rewritten, threshold) {
    read_alike(sound.reading, was.reading) and sound.start <= was.start < sound.end
  }

  held_reading_is_shown(
    score,
    rewritten,
    threshold,
    was.start,
    was.start + threshold * ticks_per_ms,
  )
}
