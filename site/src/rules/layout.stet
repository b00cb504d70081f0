// Drafts clips from typed symbols, by reading the table backward. The symbols themselves aren't
// kept, so the transcription still comes only from the gestures.
import unicode
import ./gestures { Gesture, Pose }
import ./names { first_names }
import ./score { timeline_ms }
import ./symbols { Airflow, Part, Row, look_up }
import ./word { Clip, Span }

const sound_ms = 100
pub const most_sounds = timeline_ms / sound_ms

pub type Draft = ready(List<Clip>) | not_in_table(Text) | too_long

data Recipe { symbol: Text, made: List<Gesture> }

// Every shape of the mouth that a row fits, starting with the plainest.
fn shapes_for(row: Row) -> List<List<Gesture>> {
  var shapes: List<List<Gesture>> = [[]]
  for part in reverse Part.all {
    match row.pattern(part) {
      :at_rest => {}
      :only(gesture) => for edit shape in shapes { shape.push(gesture) }
      :anything => shapes += part.track.gestures().flat_map(it => shapes.map(shape => shape + [it]))
    }
  }

  shapes
}

// A higher row may have taken a cell's plainest shape, or even all of them.
fn recipe(row: Row, airflow: Airflow, rows: [Row]) -> Recipe? {
  symbol = row.symbol(airflow)
  if symbol.is_empty() { return none }
  var flow = List<Gesture>()
  if airflow is :nasal | :voiceless_nasal { flow.push(:nose_open) }
  if airflow is :nasal | :voiced { flow.push(:voiced) }
  made = try shapes_for(row)
    .map(shape => shape + flow)
    .first_where(it => { look_up(rows, Pose.of(it)) == :symbol(symbol) })

  Recipe { symbol: unicode.nfd(symbol), made }
}

pub fn lay_out(typed: Str, rows: [Row]) -> Draft {
  recipes = rows
    .flat_map(row => Airflow.all.filter_map(airflow => recipe(row, airflow, rows)))
    .sorted_by(it => (-it.symbol.size, it.made.has(:lips_rounded)))
  var rest = unicode.nfd(typed.replace(" ", "")), sounds = List<Recipe>()
  while not rest.is_empty() {
    if sounds.size == most_sounds { return :too_long }
    longest = recipes.first_where(it => rest.starts_with(it.symbol)) else return :not_in_table(rest)
    sounds.push(longest)
    rest = "{rest.strip_prefix(longest.symbol) else panic("the symbol was just found there")}"
  }

  :ready(clips_for(sounds))
}

// A gesture that neighboring sounds share becomes one clip.
fn clips_for(sounds: [Recipe]) -> List<Clip> {
  var clips = List<Clip>()
  for at, sound in sounds {
    start = (timeline_ms - sounds.size * sound_ms) / 2 + at * sound_ms
    end = start + sound_ms
    for gesture in sound.made {
      match clips.find_where(clip => clip.gesture == gesture and clip.spans[0].end == start) {
        some(held) => clips[held] = steady(gesture, Span { start: clips[held].spans[0].start, end })
        none => clips.push(steady(gesture, Span { start, end }))
      }
    }
  }

  clips
}

// A draft is the same in each of a new word's arrangements.
fn steady(gesture: Gesture, span: Span) -> Clip {
  Clip { gesture, spans: List.filled(first_names.size, span) }
}
