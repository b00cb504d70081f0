// Corrects a sound's symbol. The transcription comes only from the gestures and the table, so a
// correction rewrites the cells that the sound is read from.
import unicode
import ./arrangement { Placed, Tick, next_edge, pose_at }
import ./chain { Place, follow_chain, join_steps }
import ./gestures { Pose }
import ./lineages { Lineage, find_lineages }
import ./notebook { Notebook }
import ./stretches { Stretch }
import ./symbols { Row, look_up, name_pose }
import ./word { Word, blend }

const longest_symbol = 8

pub table SymbolRefusal | reason: Str {
  blank                 | "A symbol can’t be blank."
  too_long              | "A symbol can have at most 8 characters."
}

// The sound that the strip shows at this time. Silence isn't one.
pub fn sound_at(sounds: [Stretch], time: Tick) -> Stretch? {
  sounds.first_where(sound => sound.start <= time < sound.end and sound.reading is not :silence)
}

// Gives the typed symbol to `sound`, which the open word makes at this step of its chain.
pub fn correct(notebook: Notebook, step: Size, sound: Stretch, typed: Str) -> Notebook {
  symbol = symbol_from(typed)
  word = notebook.words[notebook.open]
  steps = join_steps(follow_chain(word, notebook.rows, notebook.threshold_in_use()))
  region = find_lineages(steps).first_where(it => it.places.get(step - it.first) == sound)
    else panic("every sound has a region in the map")

  var rows = copy notebook.rows
  for pose in poses_along(region, word, notebook.rows) { name_pose(edit rows, pose, symbol) }
  Notebook { ..notebook, rows }
}

// A letter with its accents counts as one character.
fn symbol_from(typed: Str) -> Text {
  symbol = unicode.trim(typed)
  if symbol.is_blank() { fail SymbolRefusal.blank }
  if unicode.grapheme_count(symbol) > longest_symbol { fail SymbolRefusal.too_long }
  symbol
}

// Several cells can have one symbol, so a sound may go from one to another, in time or in the
// blend.
fn poses_along(region: Lineage, word: Word, rows: [Row]) -> List<Pose> {
  var poses = List<Pose>()
  for at, sound in region.places {
    poses += poses_in(sound, arrangement_of(word, region.first + at), rows)
  }

  poses
}

fn arrangement_of(word: Word, step: Size) -> List<Placed> {
  place = Place.of(step)
  blend(word.slides(place.change), place.percent)
}

// A brief interruption is no part of the sound around it.
fn poses_in(sound: Stretch, arrangement: [Placed], rows: [Row]) -> List<Pose> {
  var poses = List<Pose>()
  var time: Tick = sound.start
  while time < sound.end {
    pose = pose_at(arrangement, time)
    if look_up(rows, pose) == sound.reading { poses.push(pose) }
    time = next_edge(arrangement, time)
  }

  poses
}
