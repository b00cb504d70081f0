// The gestural score: a ruler, a lane for each track, and the sounds that they make.
import ../rules/arrangement { ticks_per_ms, timeline_ms }
import ../rules/gestures { Track }
import ../state/scene
import ./lane { Lane }
import ./scale { across }
import ./sound_strip { SoundStrip }

pub view Timeline() {
  <div class="timeline">
    <span class="unit">"ms"</span>
    <Ruler/>
    for track in Track.all {
      <div class="heading track-{track.name}"><span>{track.label}</span></div>
      <Lane track={track}/>
    }
    <div class="result">"Sounds"</div>
    <SoundStrip/>
    <div class="overlay"><div class="playhead" style.left="{across(scene.tick)}%"></div></div>
  </div>
}

view Ruler() {
  <div class="ruler">
    for ms in 100..timeline_ms by 100 {
      <span aria-hidden="true" style.left="{across(ms * ticks_per_ms)}%">"{ms}"</span>
    }
    <input
      type="range"
      aria-label="Playhead"
      min="0"
      max={timeline_ms}
      value={scene.time_ms}
      on.input={scene.scrub_to(value)}
    />
  </div>
}
