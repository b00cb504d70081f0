// Follows each sound through the steps of a blend, for as long as it lasts.
import ./changes { is_same_sound }
import ./stretches { Stretch }

// `places` has the sound's place on the timeline at each step, starting with step `first`.
pub data Lineage { first: Int, places: List<Stretch> }

pub fn find_lineages(steps: [List<Stretch>]) -> List<Lineage> {
  var found = List<Lineage>()
  for step, sounds in steps {
    for sound in sounds {
      if sound.reading is :silence { continue }
      match found.find_where(lineage => lineage.leads_to(sound, step)) {
        some(at) => found[at].places.push(sound)
        none => found.push(Lineage { first: step, places: [sound] })
      }
    }
  }

  found
}

fn Lineage.leads_to(self, sound: Stretch, step: Int) -> Bool {
  @first + @places.size == step and @places.last() is some(latest) and is_same_sound(latest, sound)
}
