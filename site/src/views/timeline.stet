// The gestural score: a ruler, a lane for each track, and the sounds that they make.
import icons { Icon }
import widgets/menus
import ../rules/gestures { Gesture, Track }
import ../rules/score { ticks_per_ms, timeline_ms }
import ../rules/word { Clip }
import ../state/editor
import ../state/edits
import ../state/scene
import ../state/store
import ./lane { Lane }
import ./range_input { RangeInput }
import ./scale { across }
import ./sound_strip { SoundStrip }

pub view Timeline() {
  <div id="timeline" class="timeline" tabindex="-1">
    <span class="unit">"ms"</span>
    <Ruler/>
    for track in Track.all {
      <div class="heading track-{track.name}">
        <span>{track.label}</span><AddMenu track={track}/>
      </div>
      <Lane track={track}/>
    }
    <div class="result">"Sounds"</div>
    <SoundStrip/>
    <div class="overlay"><div class="playhead" style.left="{across(scene.tick)}%"></div></div>
  </div>
}

view AddMenu(track: Track) {
  <menus.Menu class="ghost icon small" aria-label="Add to {track.label}">
    view label() { <Icon name={icons.plus}/> }
    for gesture in track.gestures() {
      <menus.MenuItem on.click={add_at_playhead(gesture)}>{gesture.title()}</menus.MenuItem>
    }
  </menus.Menu>
}

fn add_at_playhead(gesture: Gesture) {
  arrangement = scene.editable_arrangement() else return
  if edits.add_clip(Clip(gesture, scene.time_ms, arrangement, store.current.arrangements.size)) {
    editor.choose(store.current.clips.size - 1)
  }
}

const ruler_mark_ms = 100

view Ruler() {
  <div class="ruler">
    for ms in ruler_mark_ms..timeline_ms by ruler_mark_ms {
      <span aria-hidden="true" style.left="{across(ms * ticks_per_ms)}%">"{ms}"</span>
    }
    <RangeInput
      aria-label="Playhead"
      min="0"
      max={timeline_ms}
      position={scene.time_ms}
      on.slide={scene.scrub_to(value)}
    />
  </div>
}
