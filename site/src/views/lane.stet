// One track's clips.
import ../rules/gestures { Track }
import ../rules/score { Placed }
import ../rules/word { Clip, Percent, steps_per_change }
import ../state/scene
import ../state/store
import ./clip_bar { ClipBar }
import ./scale { across }

// Gives each of a track's clips a level in the lane, by its position in the word. Clips that could
// overlap anywhere in the chain get different levels, so that each can be seen and grabbed.
fn find_levels(clips: [Clip], track: Track) -> Map<Int, Int> {
  var levels = Map<Int, Int>()
  for at, clip in clips {
    if clip.gesture.track != track { continue }
    var level = 0
    while levels.any((other, taken) => taken == level and may_overlap(clip, clips[other])) {
      level += 1
    }

    levels[at] = level
  }

  levels
}

fn may_overlap(one: Clip, other: Clip) -> Bool {
  not stays_before(one, other) and not stays_before(other, one)
}

fn stays_before(one: Clip, other: Clip) -> Bool {
  for at, span in one.spans {
    if span.end > other.spans[at].start { return false }
  }

  true
}

pub view Lane(track: Track) {
  live levels = find_levels(store.current.clips, track)
  live depth = (@levels.values().max() else 0) + 1

  <div
    class="lane track-{track.name}"
    role="group"
    aria-label="{track.label} track"
    style.--depth={@depth}
  >
    for at, level in @levels key at {
      slide = scene.slides.get(at) else continue
      for end in [Percent(0), steps_per_change] {
        if not slide.is_steady() and end != scene.place.percent {
          <Outline placed={slide.placed(end)} level={level}/>
        }
      }
      <ClipBar at={at} placed={slide.placed(scene.place.percent)} level={level}/>
    }
  </div>
}

// Shows where a clip comes from, or where it's going.
view Outline(placed: Placed, level: Int) {
  <div
    class="outline"
    style.left="{across(placed.start)}%"
    style.width="{across(placed.end - placed.start)}%"
    style.--level={level}
  ></div>
}
