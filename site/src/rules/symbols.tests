import ./standard_table { standard_rows }

fn shown(made: [Gesture]) -> Text { look_up(standard_rows, Pose.of(made)).text() }

test "the nose and the voice choose the column" {
  expect shown([:lips_closed]) == "p"
  expect shown([:lips_closed, :voiced]) == "b"
  expect shown([:lips_closed, :voiced, :nose_open]) == "m"
  expect shown([:lips_closed, :nose_open]) == "m̥"
}

test "a pattern allows anything, a part at rest, or one gesture" {
  row = Row { patterns: [:at_rest, :only(:tip_closed), :anything, :anything], symbols: [""; 4] }
  expect row.fits(Pose.of([:tip_closed]))
  expect row.fits(Pose.of([:tip_closed, :back_narrow, :low_back, :nose_open, :voiced]))
  expect not row.fits(Pose.of([:tip_closed, :lips_rounded]))
  expect not row.fits(Pose.of([:tip_grooved])) and not row.fits(Pose.of([:back_closed]))
}

test "a higher row masks a lower one" {
  both = Pose.of([:lips_closed, :tip_closed])
  expect look_up(standard_rows, both) == :symbol("p")
  expect look_up(standard_rows.reversed(), both) == :symbol("t")
}

test "a blank cell is unknown, and doesn't fall through to the vowel underneath" {
  expect shown([:tip_grooved, :low_central, :voiced, :nose_open]) == "?"
}

test "a cell with nothing to see in it is blank, whichever kind of space it holds" {
  for space in [" ", "\u{a0}", "\u{3000}", "\u{200b}", " \u{feff}\u{a0} "] {
    rows = [Row { patterns: [Pattern.anything; 4], symbols: ["", space, "", ""] }]
    expect look_up(rows, Pose { is_voiced: true }) == :unknown(:blank_cell(0, :voiced))
  }
}

test "an empty table knows nothing but silence" (pose: Pose) {
  expect look_up([], pose)
    == if pose == Pose {} { Reading.silence } else { :unknown(:no_row(pose)) }
}

test "no standard row is wholly masked by those above it" {
  for at, row in standard_rows {
    needed = row.patterns.filter_map(pattern => if pattern is :only(gesture) {
      some(gesture)
    } else {
      none
    })

    expect find_row(standard_rows, Pose.of(needed)) == at
  }
}

test "a pose that has been given a symbol is read as that symbol" (
  made: List<Gesture>,
  is_standard: Bool,
) {
  var rows: List<Row> = if is_standard { standard_rows } else { [] }
  set_symbol(edit rows, Pose.of(made), "ʘ")
  expect made.is_empty() or look_up(rows, Pose.of(made)) == :symbol("ʘ")
}

test "a new row changes no symbol until it's edited, and its blank cells are its own" (
  made: List<Gesture>,
  more: List<Gesture>,
) {
  rows = [row_for(standard_rows, Pose.of(made))] + standard_rows
  for pose in [Pose.of(made), Pose.of(made + more)] {
    expect look_up(rows, pose) == match look_up(standard_rows, pose) {
      :unknown(:blank_cell(row, airflow)) =>
        Reading.unknown(:blank_cell(if rows[0].fits(pose) { 0 } else { row + 1 }, airflow))
      known => known
    }
  }
}
