// Proves that what's heard depends on which poses a table tells apart, and not on how it writes
// them.
import ./gestures { Pose }
import ./hearing { find_hidden, is_ever_covered, is_heard_as, is_heard_in }
import ./sameness { are_twins, cuts_agree, divide_alike }
import ./score { Placed, ticks_per_ms }
import ./stretches { Stretch, find_stretches }
import ./symbols { Row, find_row }
import ./transcript { Threshold, keep_lasting, transcribe }

pub spec fn line_up(
  first: [Stretch],
  second: [Stretch],
  score: [Placed],
  rows: [Row],
  other_rows: [Row],
) -> Bool {
  first.size == second.size
    and every at in 0..first.size { are_twins(first[at], second[at], score, rows, other_rows) }
}

pub spec fn have_same_patterns(rows: [Row], other_rows: [Row]) -> Bool {
  rows.size == other_rows.size
    and every at in 0..rows.size { rows[at].patterns == other_rows[at].patterns }
}

proof fn stretches_line_up(score: [Placed], rows: [Row], other_rows: [Row]) {
  require divide_alike(rows, other_rows)
  claim line_up(
    find_stretches(score, rows),
    find_stretches(score, other_rows),
    score,
    rows,
    other_rows,
  )

  first = find_stretches(score, rows)
  second = find_stretches(score, other_rows)
  cuts_agree(first, second, score, rows, other_rows, min(first.size, second.size))
}

pub proof fn sounds_line_up(score: [Placed], rows: [Row], other_rows: [Row], threshold: Threshold) {
  require divide_alike(rows, other_rows)
  claim line_up(
    transcribe(score, rows, threshold),
    transcribe(score, other_rows, threshold),
    score,
    rows,
    other_rows,
  )

  stretches_line_up(score, rows, other_rows)
  first = find_stretches(score, rows)
  second = find_stretches(score, other_rows)
  lasting_line_up(first, second, score, rows, other_rows, threshold * ticks_per_ms)
}

proof fn lasting_line_up(
  first: [Stretch],
  second: [Stretch],
  score: [Placed],
  rows: [Row],
  other_rows: [Row],
  least: Int,
) {
  require every at in 1..first.size { first[at - 1].end == first[at].start }
  require every stretch in first { stretch.start < stretch.end }
  require divide_alike(rows, other_rows) and line_up(first, second, score, rows, other_rows)
  claim line_up(keep_lasting(first, least), keep_lasting(second, least), score, rows, other_rows)

  prove every done in 0..=first.size {
    line_up(
      keep_lasting.given(first, least).after(done).sounds,
      keep_lasting.given(second, least).after(done).sounds,
      score,
      rows,
      other_rows,
    )
  }
}

pub proof fn same_clips_are_hidden(
  score: [Placed],
  rows: [Row],
  other_rows: [Row],
  threshold: Threshold,
) {
  require divide_alike(rows, other_rows) and have_same_patterns(rows, other_rows)
  claim find_hidden(score, rows, threshold) == find_hidden(score, other_rows, threshold)

  sounds_line_up(score, rows, other_rows, threshold)
  first = transcribe(score, rows, threshold)
  second = transcribe(score, other_rows, threshold)
  prove every placed in score {
    every at in 0..first.size {
      is_heard_in(placed, first[at], score, rows)
        == is_heard_in(placed, second[at], score, other_rows)
    }
  } by {
    heard_alike(placed, first[at], second[at], score, rows, other_rows)
  }

  prove every placed in score {
    first.any(sound => is_heard_in(placed, sound, score, rows))
      == second.any(sound => is_heard_in(placed, sound, score, other_rows))
  }

  // Each clip is as long, as well heard and as covered under one table as under the other.
  prove every clip in 0..score.size {
    find_hidden(score, rows, threshold)[clip] == find_hidden(score, other_rows, threshold)[clip]
  } by {
    covered_alike(score[clip], score, rows, other_rows)
    hidden_by_parts(score, rows, threshold, clip)

    // The other table's answer comes from the same parts.
    hidden_by_parts(score, other_rows, threshold, clip)
  }
}

proof fn hidden_by_parts(score: [Placed], rows: [Row], threshold: Threshold, clip: Size) {
  require clip < score.size

  spec placed = score[clip]
  claim find_hidden(score, rows, threshold)[clip]
    == (placed.end - placed.start >= threshold * ticks_per_ms
      and is_ever_covered(placed, score, rows)
      and not transcribe(score, rows, threshold)
        .any(sound => is_heard_in(placed, sound, score, rows)))
}

// Covering depends on a table's patterns, and not on its symbols.
proof fn covered_alike(placed: Placed, score: [Placed], rows: [Row], other_rows: [Row]) {
  require score.has(placed) and have_same_patterns(rows, other_rows)
  claim is_ever_covered(placed, score, rows) == is_ever_covered(placed, score, other_rows)

  prove every pose: Pose { find_row(rows, pose) == find_row(other_rows, pose) }
}

proof fn heard_alike(
  placed: Placed,
  one: Stretch,
  other: Stretch,
  score: [Placed],
  rows: [Row],
  other_rows: [Row],
) {
  require divide_alike(rows, other_rows) and have_same_patterns(rows, other_rows)
  require are_twins(one, other, score, rows, other_rows)
  claim is_heard_in(placed, one, score, rows) == is_heard_in(placed, other, score, other_rows)

  prove every pose: Pose {
    is_heard_as(placed.gesture, one.reading, pose, rows)
      == is_heard_as(placed.gesture, other.reading, pose, other_rows)
  }
}
