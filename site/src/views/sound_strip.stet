// The sounds that the gestures make, laid out under them.
import ../rules/correcting { sound_at }
import ../rules/score { pose_at, ticks_per_ms }
import ../rules/stretches { Stretch }
import ../rules/symbols { Airflow }
import ../rules/transcript { spell_sound }
import ../state/correction
import ../state/scene
import ../state/store
import ./correction_field { CorrectionField }
import ./scale { across, main_track, time_under, whole_ms }
import ./scrubber { Scrubber }

pub view SoundStrip() {
  <Scrubber
    id="sounds"
    class="strip"
    role="group"
    aria-label="Sounds"
    on.scrub={scene.scrub_to(time_under(value))}
    on.dblclick={correct_under(event)}
  >
    for at, sound in scene.sounds key at {
      if sound.reading is not :silence { <Sound sound={sound}/> }
    }
    for at, stretch in scene.brief_stretches key at {
      <div
        class="brief"
        style.left="{across(stretch.start)}%"
        style.width="{across(stretch.length())}%"
      ></div>
    }
  </Scrubber>
  if correction.sound is some(sound) { <CorrectionField key={sound.start} sound={sound}/> }
}

// The strip holds on to the pointer, so it hears the double-click in place of the sound.
fn correct_under(event: PointerEvent) {
  sound = sound_at(scene.sounds, time_under(event) * ticks_per_ms) else return
  correction.begin(sound, "timeline")
}

view Sound(sound: Stretch) {
  live pose = pose_at(scene.blended, sound.start)

  <div
    class="sound track-{main_track(@pose, store.rows).name} airflow-{Airflow.of(@pose).name}"
    class.unknown={sound.reading is :unknown(_)}
    class.correcting={correction.sound == sound}
    style.left="{across(sound.start)}%"
    style.width="{across(sound.length())}%"
  >
    <b class="ipa">{spell_sound(sound)}</b>
    <small>"{whole_ms(sound.length())}"</small>
  </div>
}
