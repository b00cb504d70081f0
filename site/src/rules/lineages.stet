// Follows each sound through the steps of a blend, for as long as it lasts.
import ./events { is_same_sound }
import ./stretches { Stretch }

// `places` has the sound's place on the timeline at each step, starting with step `first`.
pub data Lineage { first: Int, places: List<Stretch> }

pub fn find_lineages(steps: [List<Stretch>]) -> List<Lineage> {
  claim never panics

  // The map draws every sound of every step, and nothing else.
  claim every lineage in result { is_traced(lineage, steps) }
  claim every step, sounds in steps { are_drawn(sounds, step, result) }

  var found = List<Lineage>()
  for step, sounds in steps {
    invariant every lineage in found { is_traced(lineage, steps) }

    for sound in sounds {
      if sound.reading is :silence { continue }
      match found.find_where(lineage => lineage.leads_to(sound, step)) {
        some(at) => found[at].places.push(sound)
        none => found.push(Lineage { first: step, places: [sound] })
      }
    }
  }

  found
}

fn Lineage.leads_to(self, sound: Stretch, step: Int) -> Bool {
  @first + @places.size == step and @places.last() is some(latest) and is_same_sound(latest, sound)
}

// Whether each of a lineage's places is a sound of its step, and follows on from the one before.
spec fn is_traced(lineage: Lineage, steps: [List<Stretch>]) -> Bool {
  0 <= lineage.first < lineage.first + lineage.places.size <= steps.size
    and every at, place in lineage.places {
      place.reading is not :silence and steps[lineage.first + at].has(place)
    }
    and every at in 1..lineage.places.size {
      is_same_sound(lineage.places[at - 1], lineage.places[at])
    }
}

// Whether each of a step's sounds, apart from the silences, has its place in some lineage.
spec fn are_drawn(sounds: [Stretch], step: Int, lineages: [Lineage]) -> Bool {
  every sound in sounds {
    sound.reading is :silence
      or any lineage in lineages { lineage.places.get(step - lineage.first) == sound }
  }
}
