// Drafts clips from typed symbols, by reading the table backward. The symbols themselves aren't
// kept, so the transcription still comes only from the gestures.
import unicode
import ./arrangement { timeline_ms }
import ./gestures { Gesture }
import ./symbols { Airflow, Row }
import ./word { Clip, Span }

const sound_ms = 100
pub const most_sounds = timeline_ms / sound_ms

pub type Draft = ready(List<Clip>) | not_in_table(Text) | too_long

data Recipe { symbol: Text, made: List<Gesture> }

fn recipe(row: Row, airflow: Airflow) -> Recipe {
  var made = List<Gesture>()
  for pattern in row.patterns {
    if pattern is :only(gesture) { made.push(gesture) }
  }

  if airflow is :nasal | :voiceless_nasal { made.push(:nose_open) }
  if airflow is :nasal | :voiced { made.push(:voiced) }
  Recipe { symbol: unicode.nfd(row.symbol(airflow)), made }
}

pub fn lay_out(typed: Str, rows: [Row]) -> Draft {
  recipes = rows
    .flat_map(row => Airflow.all.map(airflow => recipe(row, airflow)))
    .filter(it => not it.symbol.is_empty())
    .sorted_by(it => (-it.symbol.size, it.made.has(:lips_rounded)))
  var rest = unicode.nfd(typed.replace(" ", "")), sounds = List<Recipe>()
  while not rest.is_empty() {
    if sounds.size == most_sounds { return :too_long }
    longest = recipes.first_where(it => rest.starts_with(it.symbol)) else return :not_in_table(rest)
    sounds.push(longest)
    rest = "{rest.strip_prefix(longest.symbol) else panic("the symbol was just found there")}"
  }

  :ready(clips_for(sounds))
}

// A gesture that neighboring sounds share becomes one clip.
fn clips_for(sounds: [Recipe]) -> List<Clip> {
  var clips = List<Clip>()
  for at, sound in sounds {
    start = (timeline_ms - sounds.size * sound_ms) / 2 + at * sound_ms
    end = start + sound_ms
    for gesture in sound.made {
      match clips.find_where(clip => clip.gesture == gesture and clip.older.end == start) {
        some(held) =>
          clips[held] = Clip.steady(gesture, Span { start: clips[held].older.start, end })
        none => clips.push(Clip.steady(gesture, Span { start, end }))
      }
    }
  }

  clips
}
