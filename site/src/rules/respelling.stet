// Proves that what's heard depends on which poses a table tells apart, and not on how it writes
// them.
import ./arrangement { Placed, ticks_per_ms }
import ./gestures { Pose }
import ./hearing { find_hidden, is_ever_covered, is_heard_as, is_heard_in }
import ./sameness { are_twins, cuts_agree, divide_alike }
import ./stretches { Stretch, find_stretches }
import ./symbols { Row, find_row }
import ./transcript { Threshold, keep_lasting, transcribe }

pub spec fn line_up(
  first: [Stretch],
  second: [Stretch],
  arrangement: [Placed],
  rows: [Row],
  other_rows: [Row],
) -> Bool {
  first.size == second.size and every at in 0..first.size {
    are_twins(first[at], second[at], arrangement, rows, other_rows)
  }
}

pub spec fn have_same_patterns(rows: [Row], other_rows: [Row]) -> Bool {
  rows.size == other_rows.size
    and every at in 0..rows.size { rows[at].patterns == other_rows[at].patterns }
}

proof fn stretches_line_up(arrangement: [Placed], rows: [Row], other_rows: [Row]) {
  require divide_alike(rows, other_rows)
  claim line_up(
    find_stretches(arrangement, rows),
    find_stretches(arrangement, other_rows),
    arrangement,
    rows,
    other_rows,
  )

  first = find_stretches(arrangement, rows)
  second = find_stretches(arrangement, other_rows)
  cuts_agree(first, second, arrangement, rows, other_rows, min(first.size, second.size))
}

pub proof fn sounds_line_up(
  arrangement: [Placed],
  rows: [Row],
  other_rows: [Row],
  threshold: Threshold,
) {
  require divide_alike(rows, other_rows)
  claim line_up(
    transcribe(arrangement, rows, threshold),
    transcribe(arrangement, other_rows, threshold),
    arrangement,
    rows,
    other_rows,
  )

  stretches_line_up(arrangement, rows, other_rows)
  first = find_stretches(arrangement, rows)
  second = find_stretches(arrangement, other_rows)
  lasting_line_up(first, second, arrangement, rows, other_rows, threshold * ticks_per_ms)
}

proof fn lasting_line_up(
  first: [Stretch],
  second: [Stretch],
  arrangement: [Placed],
  rows: [Row],
  other_rows: [Row],
  least: Int,
) {
  require every at in 1..first.size { first[at - 1].end == first[at].start }
  require every stretch in first { stretch.start < stretch.end }
  require divide_alike(rows, other_rows) and line_up(first, second, arrangement, rows, other_rows)
  claim line_up(
    keep_lasting(first, least),
    keep_lasting(second, least),
    arrangement,
    rows,
    other_rows,
  )

  prove every done in 0..=first.size {
    line_up(
      keep_lasting.given(first, least).after(done).sounds,
      keep_lasting.given(second, least).after(done).sounds,
      arrangement,
      rows,
      other_rows,
    )
  }
}

pub proof fn same_clips_are_hidden(
  arrangement: [Placed],
  rows: [Row],
  other_rows: [Row],
  threshold: Threshold,
) {
  require divide_alike(rows, other_rows) and have_same_patterns(rows, other_rows)
  claim find_hidden(arrangement, rows, threshold) == find_hidden(arrangement, other_rows, threshold)

  sounds_line_up(arrangement, rows, other_rows, threshold)
  first = transcribe(arrangement, rows, threshold)
  second = transcribe(arrangement, other_rows, threshold)
  prove every placed in arrangement {
    every at in 0..first.size {
      is_heard_in(placed, first[at], arrangement, rows)
        == is_heard_in(placed, second[at], arrangement, other_rows)
    }
  } by {
    heard_alike(placed, first[at], second[at], arrangement, rows, other_rows)
  }

  prove every placed in arrangement {
    first.any(sound => is_heard_in(placed, sound, arrangement, rows))
      == second.any(sound => is_heard_in(placed, sound, arrangement, other_rows))
  }

  // Each clip is as long, as well heard and as covered under one table as under the other.
  prove every clip in 0..arrangement.size {
    find_hidden(arrangement, rows, threshold)[clip]
      == find_hidden(arrangement, other_rows, threshold)[clip]
  } by {
    covered_alike(arrangement[clip], arrangement, rows, other_rows)
    hidden_by_parts(arrangement, rows, threshold, clip)

    // The other table's answer comes from the same parts.
    hidden_by_parts(arrangement, other_rows, threshold, clip)
  }
}

proof fn hidden_by_parts(arrangement: [Placed], rows: [Row], threshold: Threshold, clip: Size) {
  require clip < arrangement.size

  spec placed = arrangement[clip]
  claim find_hidden(arrangement, rows, threshold)[clip]
    == (placed.end - placed.start >= threshold * ticks_per_ms
      and is_ever_covered(placed, arrangement, rows)
      and not transcribe(arrangement, rows, threshold)
        .any(sound => is_heard_in(placed, sound, arrangement, rows)))
}

// Covering depends on a table's patterns, and not on its symbols.
proof fn covered_alike(placed: Placed, arrangement: [Placed], rows: [Row], other_rows: [Row]) {
  require arrangement.has(placed) and have_same_patterns(rows, other_rows)
  claim is_ever_covered(placed, arrangement, rows)
    == is_ever_covered(placed, arrangement, other_rows)

  prove every pose: Pose { find_row(rows, pose) == find_row(other_rows, pose) }
}

proof fn heard_alike(
  placed: Placed,
  one: Stretch,
  other: Stretch,
  arrangement: [Placed],
  rows: [Row],
  other_rows: [Row],
) {
  require divide_alike(rows, other_rows) and have_same_patterns(rows, other_rows)
  require are_twins(one, other, arrangement, rows, other_rows)
  claim is_heard_in(placed, one, arrangement, rows)
    == is_heard_in(placed, other, arrangement, other_rows)

  prove every pose: Pose {
    is_heard_as(placed.gesture, one.reading, pose, rows)
      == is_heard_as(placed.gesture, other.reading, pose, other_rows)
  }
}
