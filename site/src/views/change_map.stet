// The whole chain in one picture. Time runs across, and the blend runs down.
import ../rules/chain { Place, score_at, step_of }
import ../rules/lineages { Lineage, find_lineages }
import ../rules/score { pose_at }
import ../rules/symbols { Airflow }
import ../rules/word { blend }
import ../state/editor
import ../state/scene
import ../state/store
import ./scale { across, main_track, time_under }
import ./scrubber { Scrubber }

pub view ChangeMap() {
  live traced = find_lineages(scene.steps)

  <div class="frame" style.--changes={scene.links.size}>
    <div class="axis" aria-hidden="true">
      for at, name in store.current.arrangements key at {
        <span style.top="{down(step_of(at))}%">{name}</span>
      }
    </div>
    <Scrubber
      class="map"
      role="img"
      aria-label="The sounds at every step of the blend"
      on.scrub={go_to(value)}
    >
      <svg viewBox="0 0 100 {scene.steps.size}" preserveAspectRatio="none">
        for at, lineage in @traced key at { <Region lineage={lineage}/> }
      </svg>
      for at in 1..scene.links.size { <div class="divider" style.top="{down(step_of(at))}%"></div> }
      for at, lineage in @traced key at { <RegionLabel lineage={lineage}/> }
      <div class="level" style.top="{down(scene.step)}%">
        <i style.left="{across(scene.tick)}%"></i>
      </div>
    </Scrubber>
  </div>
}

fn go_to(event: PointerEvent) {
  scene.scrub_to(time_under(event))
  scene.blend_to((event.y / event.height * F64(scene.steps.size)).to_int_clamped(0, scene.end))
}

// The middle of a step, as a percentage of the picture's height.
fn down(step: Int) -> F64 { (F64(step) + 0.5) * 100.0 / F64(scene.steps.size) }

view Region(lineage: Lineage) {
  live pose = pose_at(score_at(editor.word, lineage.first), lineage.places[0].start)

  <polygon
    class="track-{main_track(@pose, store.rows).name} airflow-{Airflow.of(@pose).name}"
    class.unknown={lineage.places[0].reading is :unknown(_)}
    points={border(lineage)}
  />
}

// The border goes down the sound's starts, and back up its ends.
fn border(lineage: Lineage) -> Text {
  var starts = List<Text>(), ends = List<Text>()
  for at in 0..=lineage.places.size {
    place = lineage.places[min(at, lineage.places.size - 1)]
    starts.push("{across(place.start).to_fixed(2)},{lineage.first + at}")
    ends.push("{across(place.end).to_fixed(2)},{lineage.first + at}")
  }

  (starts + ends.reversed()).join(" ")
}

// A label is centered in one change's part of its region, so that no divider runs through it.
fn label_position(lineage: Lineage) -> Int {
  change = Place.of(lineage.first + lineage.places.size / 2).change
  from = max(step_of(change) - lineage.first, 0)
  to = min(step_of(change + 1) + 1 - lineage.first, lineage.places.size)
  (from + to) / 2
}

view RegionLabel(lineage: Lineage) {
  live halfway = label_position(lineage)
  live place = lineage.places[@halfway]

  <b
    class="ipa"
    style.left="{across(@place.start + @place.end) / 2.0}%"
    style.top="{down(lineage.first + @halfway)}%"
  >
    {@place.reading.text()}
  </b>
}
