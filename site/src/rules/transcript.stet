// Reads off the sounds that a score makes.
import ./score { Placed, last_tick, ticks_per_ms }
import ./stretches { Stretch, append, find_stretches, is_cut_of, reading_at }
import ./symbols { Reading, Row }

pub const least_threshold_ms = 10
pub const most_threshold_ms = 100
pub type Threshold = Int where least_threshold_ms <= it <= most_threshold_ms

// A sound that lasts this long is written with a length mark.
pub const long_ms = 200

// A sound is a stretch that lasts long enough to count. The list includes the silences.
pub fn transcribe(score: [Placed], rows: [Row], threshold_ms: Threshold) -> List<Stretch> {
  spec least = threshold_ms * ticks_per_ms

  // The sounds are in order of time, and no two overlap.
  claim are_in_order(result)

  // The gestures hold each sound, without a break, for at least the threshold from its start.
  claim every sound in result {
    sound.end - sound.start >= least and every time in sound.start..sound.start + least {
      reading_at(score, rows, time) == sound.reading
    }
  }

  // They hold it for as long up to its end, so it takes in no brief stretch at either edge.
  claim every sound in result {
    every time in sound.end - least..sound.end { reading_at(score, rows, time) == sound.reading }
  }

  // A brief stretch can't make a separate sound by cutting another in two, either.
  claim every at in 1..result.size { result[at - 1].reading != result[at].reading }

  // No stretch that's long enough is left out.
  claim every stretch in find_stretches(score, rows) {
    if stretch.length() >= least {
      any sound in result { includes(sound, stretch) }
    }
  }

  keep_lasting(find_stretches(score, rows), threshold_ms * ticks_per_ms)
}

pub spec fn are_in_order(sounds: [Stretch]) -> Bool {
  every later in 0..sounds.size {
    every earlier in 0..later { sounds[earlier].end <= sounds[later].start }
  }
}

spec fn includes(sound: Stretch, stretch: Stretch) -> Bool {
  sound.reading == stretch.reading and sound.start <= stretch.start and stretch.end <= sound.end
}

pub fn keep_lasting(stretches: [Stretch], least: Int) -> List<Stretch> {
  proved require every at in 1..stretches.size { stretches[at - 1].end == stretches[at].start }
  proved require every stretch in stretches { stretch.start < stretch.end }
  claim are_lasting(result, stretches, least)

  var sounds = List<Stretch>()
  for at, stretch in stretches {
    invariant are_lasting(sounds, stretches[..at], least)
    invariant every sound in sounds { at > 0 and sound.start < sound.end <= stretches[at - 1].end }

    if stretch.length() >= least { append(edit sounds, stretch) }
  }

  sounds
}

spec fn are_lasting(sounds: [Stretch], stretches: [Stretch], least: Int) -> Bool {
  are_in_order(sounds)
    and every at in 1..sounds.size { sounds[at - 1].reading != sounds[at].reading }
    and every sound in sounds {
      any stretch in stretches {
        stretch.length() >= least and stretch.start == sound.start and includes(sound, stretch)
      }
    }
    and every sound in sounds {
      any stretch in stretches {
        stretch.length() >= least and stretch.end == sound.end and includes(sound, stretch)
      }
    }
    and every stretch in stretches {
      if stretch.length() >= least {
        any sound in sounds { includes(sound, stretch) }
      }
    }
}

pub fn is_long(sound: Stretch) -> Bool {
  sound.reading is :symbol(_) and sound.length() >= long_ms * ticks_per_ms
}

pub fn spell_sound(sound: Stretch) -> Text {
  claim result == written(sound)

  if is_long(sound) { "{sound.reading.text()}ː" } else { sound.reading.text() }
}

pub spec fn written(sound: Stretch) -> [u8] {
  match sound.reading {
    :silence => " ".bytes
    :unknown(_) => "?".bytes
    :symbol(symbol) => if sound.end - sound.start < 200 * ticks_per_ms {
      symbol.bytes
    } else {
      symbol + "ː"
    }
  }
}

// The silences before and after a word aren't part of it.
pub fn spoken(sounds: [Stretch]) -> [Stretch] {
  spec from = if sounds.first()?.reading == Reading.silence { 1 } else { 0 }
  spec to = sounds.size - if sounds.last()?.reading == Reading.silence { 1 } else { 0 }
  claim result == sounds[from..max(from, to)]

  var rest = sounds
  if rest.last() is some(last) and last.reading is :silence { rest = rest[..rest.size - 1] }
  if rest.first() is some(first) and first.reading is :silence { rest = rest[1..] }
  rest
}

// A silence inside the word is written as a space.
pub fn spell(sounds: [Stretch]) -> Text {
  claim result == spoken(sounds).flat_map(written)

  // A sound that the table lacks is never passed over.
  claim every sound in sounds {
    if sound.reading is :unknown(_) { result.has('?') }
  }

  spoken(sounds).map(spell_sound).join("")
}
