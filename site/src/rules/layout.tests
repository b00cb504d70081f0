import ./standard_table { standard_rows }
import ./transcript { spell, transcribe }
import ./word { blend }

test "every symbol in the standard table reads back, and so does the longest word" {
  cells = standard_rows.flat_map(row => Airflow.all.map(airflow => "{row.symbol(airflow)}"))
  for typed in cells + ["kʷĩntazo"] {
    expect lay_out(typed, standard_rows) is :ready(clips)
      and spell(transcribe(blend(clips, 0), standard_rows, 30)) == typed
  }
}
