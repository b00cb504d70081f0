// The controls that go through the chain of changes.
import icons { Icon }
import ../state/scene
import ../state/store
import ./arrangements { Arrangements }
import ./range_input { RangeInput }

pub view BlendBar() {
  live is_playing = scene.play_change.running

  <div class="blend">
    <Arrangements/>
    <Slider/>
    <button
      class="primary play"
      on.click={if @is_playing { scene.pause() } else { scene.play_change() }}
    >
      if @is_playing {
        <Icon name={icons.pause}/>"Pause"
      } else {
        <Icon name={icons.play}/>"Play the change"
      }
    </button>
    // A long chain has more steps than a small slider has pixels.
    <button
      class="icon"
      aria-label="Back 1%"
      aria-disabled={scene.step == 0}
      on.click={if scene.step > 0 { scene.blend_to(scene.step - 1) }}
    >
      <Icon name={icons.chevron_left}/>
    </button>
    <button
      class="icon"
      aria-label="Forward 1%"
      aria-disabled={scene.step == scene.end}
      on.click={if scene.step < scene.end { scene.blend_to(scene.step + 1) }}
    >
      <Icon name={icons.chevron_right}/>
    </button>
    <Whereabouts/>
  </div>
}

view Slider() {
  <div class="slider">
    <div class="band" aria-hidden="true">
      for change, link in scene.links key change {
        <div>
          for stage in link.stages {
            <span
              class="ipa"
              class.current={scene.is_in_stage(stage, change)}
              style.flex-grow={stage.last + 1 - stage.first}
            >
              <i>{stage.spelling}</i>
            </span>
          }
        </div>
      }
    </div>
    <RangeInput
      aria-label="Blend"
      aria-valuetext="{store.current.title_of(scene.place.change)}, {scene.place.percent}%"
      min="0"
      max={scene.end}
      position={scene.step}
      on.slide={scene.blend_to(value)}
    />
    <div class="marks" aria-hidden="true">
      for at in 0..=scene.links.size { <span>"{at + 1}"</span> }
    </div>
  </div>
}

pub view Whereabouts() {
  <p class="whereabouts">
    "{store.current.title_of(scene.place.change)} "
    <b class="percent number">"{scene.place.percent}%"</b>
  </p>
}
