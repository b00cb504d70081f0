// Proves that a blank cell is a sound like any other, which only lacks a symbol.
import ./gestures { Pose }
import ./hearing { find_hidden }
import ./respelling { have_same_patterns, same_clips_are_hidden, sounds_line_up }
import ./score { Placed, Tick, pose_at, ticks_per_ms }
import ./stretches { reading_at }
import ./symbols { Airflow, Row, find_row, look_up }
import ./timing { held_reading_is_shown }
import ./transcript { Threshold, transcribe }

data Cell { row: Size, airflow: Airflow }

// A mouth that's wholly at rest is silent, and uses no cell.
spec fn is_in(pose: Pose, cell: Cell, rows: [Row]) -> Bool {
  pose != Pose {} and find_row(rows, pose) == cell.row and Airflow.of(pose) == cell.airflow
}

spec fn is_blank(cell: Cell, rows: [Row]) -> Bool {
  cell.row < rows.size and rows[cell.row].symbol(cell.airflow).is_empty()
}

// All the poses in a blank cell read alike, and no other pose reads as they do.
pub proof fn blank_cell_is_one_sound(rows: [Row], cell: Cell, pose: Pose, other: Pose) {
  require is_blank(cell, rows) and is_in(pose, cell, rows)
  claim (look_up(rows, other) == look_up(rows, pose)) == is_in(other, cell, rows)
}

// A blank cell that's held for at least the threshold is shown as one unknown sound throughout.
pub proof fn held_blank_cell_is_shown(
  score: [Placed],
  rows: [Row],
  threshold: Threshold,
  cell: Cell,
  start: Tick,
  end: Tick,
) {
  require is_blank(cell, rows) and end - start >= threshold * ticks_per_ms
  require every time in start..end { is_in(pose_at(score, time), cell, rows) }
  claim any sound in transcribe(score, rows, threshold) {
    sound.reading is :unknown(_) and sound.start <= start and end <= sound.end
  }

  // The reading never changes in that time, since the cell doesn't.
  prove every time in start..end {
    reading_at(score, rows, time) == reading_at(score, rows, start)
  } by {
    // Any two poses in one blank cell read alike.
    blank_cell_is_one_sound(rows, cell, pose_at(score, start), pose_at(score, time))
  }

  held_reading_is_shown(score, rows, threshold, start, end)
}

// Whether `filled` is `rows` with a symbol in one blank cell, which no other cell has.
spec fn is_filling(filled: [Row], rows: [Row], cell: Cell) -> Bool {
  have_same_patterns(rows, filled)
    and is_blank(cell, rows)
    and not is_blank(cell, filled)
    and every row in 0..rows.size {
      every airflow: Airflow {
        if row != cell.row or airflow != cell.airflow {
          filled[row].symbol(airflow) == rows[row].symbol(airflow)
            and filled[row].symbol(airflow) != filled[cell.row].symbol(cell.airflow)
        }
      }
    }
}

// Filling a blank cell with a new symbol changes how that sound is written, and nothing else.
pub proof fn filling_only_respells(
  score: [Placed],
  rows: [Row],
  filled: [Row],
  cell: Cell,
  threshold: Threshold,
) {
  require is_filling(filled, rows, cell)

  spec before = transcribe(score, rows, threshold)
  spec after = transcribe(score, filled, threshold)
  claim after.size == before.size
  claim every at in 0..before.size {
    after[at].start == before[at].start
      and after[at].end == before[at].end
      and if is_in(pose_at(score, before[at].start), cell, rows) {
        after[at].reading is :symbol(shown) and shown == filled[cell.row].symbol(cell.airflow)
      } else {
        after[at].reading == before[at].reading
      }
  }

  claim find_hidden(score, filled, threshold) == find_hidden(score, rows, threshold)

  prove every one: Pose {
    every other: Pose {
      (look_up(rows, one) == look_up(rows, other))
        == (look_up(filled, one) == look_up(filled, other))
    }
  } by {
    filling_keeps_poses_apart(rows, filled, cell, one, other)
  }

  prove every pose: Pose {
    is_in(pose, cell, rows) or look_up(filled, pose) == look_up(rows, pose)
  } by {
    same_row_is_found(rows, filled, pose)
  }

  sounds_line_up(score, rows, filled, threshold)
  same_clips_are_hidden(score, rows, filled, threshold)
}

proof fn filling_keeps_poses_apart(rows: [Row], filled: [Row], cell: Cell, one: Pose, other: Pose) {
  require is_filling(filled, rows, cell)
  claim (look_up(rows, one) == look_up(rows, other))
    == (look_up(filled, one) == look_up(filled, other))

  same_row_is_found(rows, filled, one)
  same_row_is_found(rows, filled, other)
}

proof fn same_row_is_found(rows: [Row], other_rows: [Row], pose: Pose) {
  require have_same_patterns(rows, other_rows)
  claim find_row(rows, pose) == find_row(other_rows, pose)
}
