import ./standard_table { standard_rows }
import ./symbols { row_for }
import ./transcript { spell, transcribe }
import ./word { blend }

test "every symbol in the standard table reads back, and so does the longest word" {
  cells = standard_rows.flat_map(row => Airflow.all.map(airflow => "{row.symbol(airflow)}"))
  for typed in cells + ["kʷĩntazo"] {
    expect lay_out(typed, standard_rows) is :ready(clips)
      and spell(transcribe(blend(clips.map(clip => clip.slide(0)), 0), standard_rows, 30)) == typed
  }
}

// Each added row goes on top of the standard ones, for some shape of the mouth, with "any" for some
// of its parts.
test "in any table, a symbol that can be heard can be typed, and a draft reads as it was typed" (
  added: [([Gesture; 2], [Bool; 4]); 2],
  more: Gesture,
) {
  var rows = copy standard_rows
  for at, (made, is_widened) in added {
    var row = row_for([], Pose.of(made))
    for part in Part.all {
      if is_widened[Int(part)] { row.patterns[Int(part)] = :anything }
    }

    row.symbols = ["P{at}", "B{at}", "M{at}", "N{at}"]
    rows.insert(0, row)
  }

  for (made, _) in added {
    if look_up(rows, Pose.of([made[0], made[1], more])) is :symbol(heard) {
      expect lay_out(heard, rows) is :ready(_)
    }
  }

  for typed in ["P0", "B0", "P1", "M1", "p", "d", "ŋ", "s", "l", "a", "u", "ə"] {
    if lay_out(typed, rows) is :ready(clips) {
      expect spell(transcribe(blend(clips.map(clip => clip.slide(0)), 0), rows, 30)) == typed
    }
  }
}
