// The side view of the mouth at the playhead.
import ../mouth/outlines
import ../mouth/shape { shape_at }
import ../rules/gestures { Pose }
import ../state/scene

pub view SideView() {
  live organs = shape_at(scene.blended, scene.time_ms)

  <svg
    viewBox="0 30 400 370"
    role="img"
    aria-label="A side view of the mouth at {scene.time_ms} ms"
  >
    <defs>
      <marker
        id="arrow"
        viewBox="0 0 6 6"
        refX="3"
        refY="3"
        markerWidth="4"
        markerHeight="4"
        orient="auto"
      >
        <path class="arrow" d="M 0 0 L 6 3 L 0 6 Z"/>
      </marker>
    </defs>
    <path class="airway" d={outlines.airway}/>
    <path class="flesh" d={outlines.jaw(@organs)}/>
    <path class="tooth" d={outlines.lower_teeth} transform="translate(0 {@organs.jaw_drop})"/>
    <path class="organ tongue track-tip" d={outlines.tongue(@organs)}/>
    <path class="organ velum track-nose" d={outlines.velum(@organs)}/>
    <path class="flesh" d={outlines.skull}/>
    <path class="tooth" d={outlines.upper_teeth}/>
    <path class="flesh" d={outlines.palate}/>
    <path class="organ lower-lip track-lips" d={outlines.lower_lip(@organs)}/>
    <path class="organ track-lips" d={outlines.upper_lip(@organs)}/>
    if scene.pose != Pose {} {
      <path class="breath oral" d={outlines.oral_airflow(@organs, scene.pose)}/>
    }
    if scene.pose.is_nasal { <path class="breath nasal" d={outlines.nasal_airflow}/> }
    <VocalFolds/>
    <text x="182" y="64">"nose"</text>
    <text x="196" y="272">"tongue"</text>
    <text x="338" y="172">"velum"</text>
    <text x="340" y="371">"voice"</text>
  </svg>
}

view VocalFolds() {
  live reach = if scene.pose.is_voiced { 40 } else { 16 }

  <g class="track-voice">
    <path class="organ" d="M 264 355 q {@reach} 12 0 24 Z M 306 355 q -{@reach} 12 0 24 Z"/>
    if scene.pose.is_voiced {
      <path class="buzz" d="M 256 358 q -6 9 0 18 M 248 354 q -9 13 0 26 M 240 350 q -12 17 0 34"/>
    }
  </g>
}
