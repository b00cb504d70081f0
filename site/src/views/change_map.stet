// The whole change in one picture. Time runs across, and the blend runs down.
import ../rules/arrangement { pose_at }
import ../rules/lineages { Lineage, find_lineages }
import ../rules/symbols { Airflow }
import ../rules/word { Percent, blend }
import ../state/scene
import ../state/store
import ./scale { across, main_track, time_under }
import ./scrubber { Scrubber }

pub view ChangeMap() {
  live traced = find_lineages(scene.steps)

  <div class="frame">
    <div class="axis" aria-hidden="true"><span>"Older"</span><i></i><span>"Newer"</span></div>
    <Scrubber
      class="map"
      role="img"
      aria-label="The sounds at every step of the blend"
      on.scrub={go_to(value)}
    >
      <svg viewBox="0 0 100 101" preserveAspectRatio="none">
        for at, lineage in @traced key at { <Region lineage={lineage}/> }
      </svg>
      for at, lineage in @traced key at { <RegionLabel lineage={lineage}/> }
      <div class="level" style.top="{down(scene.percent)}%">
        <i style.left="{across(scene.tick)}%"></i>
      </div>
    </Scrubber>
  </div>
}

fn go_to(event: PointerEvent) {
  scene.scrub_to(time_under(event))
  scene.blend_to((event.y / event.height * 101.0).to_int_clamped(0, 100))
}

// The middle of a step, as a percentage of the picture's height.
fn down(step: Int) -> F64 { (F64(step) + 0.5) / 1.01 }

view Region(lineage: Lineage) {
  live pose = pose_at(blend(scene.clips, Percent(lineage.first)), lineage.places[0].start)

  <polygon
    class="track-{main_track(@pose, store.rows).name} airflow-{Airflow.of(@pose).name}"
    class.unknown={lineage.places[0].reading is :unknown(_)}
    points={border(lineage)}
  />
}

// The border goes down the sound's starts, and back up its ends.
fn border(lineage: Lineage) -> Text {
  var starts = List<Text>(), ends = List<Text>()
  for at in 0..=lineage.places.size {
    place = lineage.places[min(at, lineage.places.size - 1)]
    starts.push("{across(place.start).to_fixed(2)},{lineage.first + at}")
    ends.push("{across(place.end).to_fixed(2)},{lineage.first + at}")
  }

  (starts + ends.reversed()).join(" ")
}

view RegionLabel(lineage: Lineage) {
  live halfway = lineage.places.size / 2
  live place = lineage.places[lineage.places.size / 2]

  <b
    class="ipa"
    style.left="{across(@place.start + @place.end) / 2.0}%"
    style.top="{down(lineage.first + @halfway)}%"
  >
    {@place.reading.text()}
  </b>
}
