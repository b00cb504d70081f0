// Corrects a sound's symbol. The transcription comes only from the gestures and the table, so a
// correction rewrites the cells that the sound is read from.
import ./chain { follow_chain, join_steps, last_step, score_at }
import ./corrected_sounds {
  corrected_sound_stays_whole, is_correction, only_one_reading_changes, shows, spares_others,
}
import ./gestures { Pose }
import ./lineages { Lineage, find_lineages }
import ./notebook { Notebook }
import ./score { Placed, Tick, next_edge, pose_at }
import ./stretches { Stretch, reading_at }
import ./symbols { Row, look_up, set_symbol }
import ./transcript { Threshold, transcribe }
import ./typing { is_acceptable, symbol_from, tidy_symbol }
import ./word { Word }

// The sound that the strip shows at this time. Silence isn't one.
pub fn sound_at(sounds: [Stretch], time: Tick) -> Stretch? {
  claim match result {
    some(found) =>
      sounds.has(found) and found.start <= time < found.end and found.reading != :silence
    none => every sound in sounds {
      sound.reading == :silence or time < sound.start or sound.end <= time
    }
  }

  sounds.first_where(sound => sound.start <= time < sound.end and sound.reading is not :silence)
}

// Gives the typed symbol to `sound`, which the open word makes at this step of its chain.
pub fn correct(notebook: Notebook, step: Size, sound: Stretch, typed: Str) -> Notebook {
  spec opened = notebook.words[notebook.open]
  spec threshold = notebook.threshold_in_use()

  require step <= last_step(notebook.words[notebook.open])
  require sound.reading is not :silence
  require transcribe(
    score_at(notebook.words[notebook.open], step),
    notebook.rows,
    notebook.threshold_in_use(),
  ).has(sound)

  spec tidied = tidy_symbol(typed)
  claim succeeds == is_acceptable(tidied)

  // No clip moves.
  claim if succeeds { result == Notebook { ..notebook, rows: result.rows } }

  // The whole of the sound shows what was typed, at this step and all through its region.
  claim if succeeds {
    shows(transcribe(score_at(opened, step), result.rows, threshold), sound, tidied)
  }

  claim if succeeds and region_of(opened, step, sound, notebook.rows, threshold) returns followed {
    every at, place in followed.places {
      shows(
        transcribe(score_at(opened, followed.first + at), result.rows, threshold),
        place,
        tidied,
      )
    }
  }

  // Whatever was read differently keeps its symbol, or stays unknown, in any word.
  claim if succeeds { spares_others(notebook.rows, result.rows, sound.reading) }

  symbol = symbol_from(typed)
  word = notebook.words[notebook.open]
  region = region_of(word, step, sound, notebook.rows, notebook.threshold_in_use())
  poses = poses_along(region, word, notebook.rows)
  rows = with_symbol(notebook.rows, poses, symbol)
  proof only_one_reading_changes(notebook.rows, rows, poses, symbol, sound.reading)
  prove every at, place in region.places {
    shows(transcribe(score_at(word, region.first + at), rows, threshold), place, symbol)
  } by {
    corrected_sound_stays_whole(
      score_at(word, region.first + at),
      notebook.rows,
      rows,
      threshold,
      place,
      symbol,
    )
  }

  Notebook { ..notebook, rows }
}

// The sound's region in the map, which has its place at each step where it's made.
fn region_of(word: Word, step: Size, sound: Stretch, rows: [Row], threshold: Threshold) -> Lineage {
  require step <= last_step(word) and sound.reading is not :silence
  require transcribe(score_at(word, step), rows, threshold).has(sound)
  claim never panics
  claim find_lineages(join_steps(follow_chain(word, rows, threshold))).has(result)
  claim result.places.get(step - result.first) == sound
  claim 0 <= result.first and result.first + result.places.size <= last_step(word) + 1
  claim every at, place in result.places {
    place.reading == sound.reading
      and transcribe(score_at(word, result.first + at), rows, threshold).has(place)
  }

  steps = join_steps(follow_chain(word, rows, threshold))
  region = find_lineages(steps).first_where(it => it.places.get(step - it.first) == sound)
    else panic("every sound has a region in the map")

  prove every at in 0..region.places.size { region.places[at].reading == region.places[0].reading }
  region
}

fn with_symbol(rows: [Row], poses: [Pose], symbol: Str) -> List<Row> {
  require not poses.has(Pose {}) and not symbol.is_blank()
  claim is_correction(rows, result, poses, symbol)

  var rewritten: List<Row> = rows
  for at, pose in poses {
    invariant is_correction(rows, rewritten, poses[..at], symbol)

    set_symbol(edit rewritten, pose, symbol)
  }

  rewritten
}

// Several cells can have one symbol, so a sound may go from one to another, in time or in the
// blend.
fn poses_along(region: Lineage, word: Word, rows: [Row]) -> List<Pose> {
  require 0 <= region.first and region.first + region.places.size <= last_step(word) + 1
  claim every pose in result {
    any sound in region.places { look_up(rows, pose) == sound.reading }
  }

  claim every at, sound in region.places {
    has_poses_of(result, sound, score_at(word, region.first + at), rows)
  }

  var poses = List<Pose>()
  for at, sound in region.places {
    poses += poses_in(sound, score_at(word, region.first + at), rows)
  }

  poses
}

// A brief interruption is no part of the sound around it.
fn poses_in(sound: Stretch, score: [Placed], rows: [Row]) -> List<Pose> {
  claim every pose in result { look_up(rows, pose) == sound.reading }
  claim has_poses_of(result, sound, score, rows)

  var poses = List<Pose>()
  var time: Tick = sound.start
  while time < sound.end {
    pose = pose_at(score, time)
    if look_up(rows, pose) == sound.reading { poses.push(pose) }
    time = next_edge(score, time)
  }

  poses
}

spec fn has_poses_of(poses: [Pose], sound: Stretch, score: [Placed], rows: [Row]) -> Bool {
  every time in sound.start..sound.end {
    if reading_at(score, rows, time) == sound.reading { poses.has(pose_at(score, time)) }
  }
}
