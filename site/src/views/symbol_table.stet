// The editable table of symbols.
import fields
import icons { Icon }
import extra/data_table
import ../rules/gestures { Gesture, Pose }
import ../rules/standard_table { standard_rows }
import ../rules/symbols { Airflow, Part, Pattern, Row, find_row, row_for }
import ../rules/typing { cell_from, tidy_symbol }
import ../state/edits
import ../state/keys
import ../state/scene
import ../state/store

// The order of the rows is part of their meaning, so they're known by position and can't be sorted.
data Line { position: Int }
pub Line is fields.Fields

fn column(field: Str, label: Str, width: data_table.Width? = none) -> data_table.Column {
  data_table.column(field, label, sortable: false, width: width, has_data: false)
}

live row_in_use: Size? = if scene.pose == Pose {} { none } else { find_row(store.rows, scene.pose) }

pub view SymbolTable() {
  live lines = List.filled_by(store.rows.size, position => Line { position })
  live columns = Part.all.map(part => column(part.name, part.track.label, width: 144))
    + Airflow.all.map(airflow => column(airflow.name, airflow.label))
    + [data_table.actions_column("Order", width: 128)]
  live grid = data_table.table(@lines, line => "{line.position}", @columns, is_paged: false)

  fn add_row() {
    added = row_for(store.rows, scene.pose)
    edits.alter_rows(rows => rows.insert(0, added))
    @grid.show(@grid.shown_query)
  }

  <header>
    <div>
      <h2>"Symbols"</h2>
      <p class="hint">
        "The highest row that fits the mouth is used, and the nose and voice choose its column. A blank cell is unknown."
      </p>
    </div>
    <button class="small" on.click={add_row()}>
      <Icon name={icons.plus}/>"Add a row for the playhead"
    </button>
    <button
      class="ghost small"
      disabled={store.rows == standard_rows}
      on.click={edits.alter_rows(rows => rows = standard_rows)}
    >
      "Restore the table"
    </button>
  </header>
  <data_table.Table
    table={@grid}
    label="Symbols"
    class="symbols"
    cards={false}
    empty="The table has no rows, so every sound is unknown."
  >
    view cell(line, field) { <Cell at={line.position} field={field}/> }
  </data_table.Table>
}

view Cell(at: Size, field: Str) {
  row = store.rows.get(at) else return

  if Part.from_name(field) is some(part) {
    <PatternField at={at} part={part} pattern={row.pattern(part)}/>
  } else if Airflow.from_name(field) is some(airflow) {
    <SymbolField at={at} row={row} airflow={airflow}/>
  } else {
    <RowButtons at={at}/>
  }
}

fn pattern_name(pattern: Pattern) -> Text {
  match pattern {
    :anything => "anything"
    :at_rest => "at_rest"
    :only(gesture) => gesture.name
  }
}

fn named_pattern(name: Str) -> Pattern {
  if Gesture.from_name(name) is some(gesture) { return :only(gesture) }
  if name == "at_rest" { :at_rest } else { :anything }
}

view PatternField(at: Size, part: Part, pattern: Pattern) {
  <select
    class="track-{part.name}"
    class.particular={pattern != :anything}
    aria-label="Row {at + 1}, {part.track.label}"
    value={pattern_name(pattern)}
    on.change={edits.alter_rows(rows => rows[at].patterns[Int(part)] = named_pattern(value))}
  >
    <option value="anything">"any"</option>
    <option value="at_rest">"at rest"</option>
    for gesture in part.track.gestures() {
      <option value={gesture.name}>{gesture.label}</option>
    }
  </select>
}

view SymbolField(at: Size, row: Row, airflow: Airflow) {
  // The field shows the symbol as it's being typed. If it trimmed a space at once, "t s" would
  // become "ts" without a word.
  var typing: Text? = none

  live saved = row.symbols[Int(airflow)]
  live shown = if @typing is some(it) and tidy_symbol(it) == @saved { it } else { @saved }

  fn write(typed: Str) {
    @typing = none
    symbol = cell_from(typed) catch refusal { return scene.explain(refusal.reason) }
    @typing = typed
    edits.alter_rows(
      rows => rows[at].symbols[Int(airflow)] = symbol,
      source: "cell {at} {airflow.name}",
    )
  }

  if airflow == :voiceless and row.patterns.all(pattern => pattern == :at_rest) {
    <span class="muted">"silence"</span>
  } else {
    <input
      class="ipa"
      class.in-use={@row_in_use == at and Airflow.of(scene.pose) == airflow}
      aria-label="Row {at + 1}, {airflow.label}"
      placeholder="?"
      autocapitalize="off"
      spellcheck="false"
      value={@shown}
      on.input={write(value)}
      on.blur={@typing = none}
      on.keydown={keys.run_shortcut_in_cell(event)}
    />
  }
}

view RowButtons(at: Size) {
  <div class="buttons">
    <button
      id="raise-{at}"
      class="ghost icon small"
      aria-label="Raise row {at + 1}"
      aria-disabled={at == 0}
      on.click={if at > 0 { move_row(at, at - 1) }}
    >
      <Icon name={icons.arrow_up}/>
    </button>
    <button
      id="lower-{at}"
      class="ghost icon small"
      aria-label="Lower row {at + 1}"
      aria-disabled={at + 1 == store.rows.size}
      on.click={if at + 1 < store.rows.size { move_row(at, at + 1) }}
    >
      <Icon name={icons.arrow_down}/>
    </button>
    <button
      class="ghost icon small"
      aria-label="Delete row {at + 1}"
      on.click={edits.alter_rows(rows => { _ = rows.remove(at) })}
    >
      <Icon name={icons.trash_2}/>
    </button>
  </div>
}

// The focus goes with the row, so that pressing Enter again moves it further. That's why the
// buttons at the ends aren't `disabled`, which would keep the focus out.
fn move_row(from: Size, to: Size) {
  edits.alter_rows(rows => rows.swap(from, to))
  Window.focus(if to < from { "raise-{to}" } else { "lower-{to}" })
}
