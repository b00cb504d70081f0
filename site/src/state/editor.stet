// The clip that's chosen, and the one that's being dragged.
import ../rules/word { Clip, Era, Grip }
import ./store

// A drag isn't saved until it's dropped, so one that's interrupted leaves nothing behind.
data Drag { edition: Int, position: Size, era: Era, grip: Grip, distance: Int = 0 }
data Choice { edition: Int, position: Size }

var drag: Drag? = none
var choice: Choice? = none

// The clip that the keys are moving, if its older and newer places began apart. A run of keys is
// one move, like a drag, so it can take one place through the other without picking that up.
var parted: Choice? = none

pub live chosen: Size? = if @choice is some(it) and it.edition == store.edition {
  it.position
} else {
  none
}

live held: Drag? = if @drag is some(it) and it.edition == store.edition { it } else { none }

// The open word's clips, as they would be if the drag ended now.
pub live clips = with_drag(store.current.clips, @held)

fn with_drag(take clips: List<Clip>, drag: Drag?) -> List<Clip> {
  if drag is some(it) and it.position < clips.size {
    clips[it.position] = clips[it.position].moved(it.era, it.grip, it.distance)
  }

  clips
}

pub fn choose(position: Size) { @choice = Choice { edition: store.edition, position } }

pub fn lift(position: Size, era: Era, grip: Grip) {
  end_keys()
  @drag = Drag { edition: store.edition, position, era, grip }
}

pub fn drag_by(distance: Int) {
  if edit @drag is some(it) { it.distance = distance }
}

pub fn drop() {
  if @held is some(it) { store.set_clip(it.position, @clips[it.position]) }
  cancel_drag()
}

pub fn cancel_drag() { @drag = none }

pub fn nudge(position: Size, era: Era, grip: Grip, distance: Int) {
  cancel_drag()
  (clip, nudged) = (@clips[position], Choice { edition: store.edition, position })
  if not clip.is_steady() { @parted = nudged }
  moved = if @parted == nudged {
    clip.with_span(era, clip.span(era).moved(grip, distance))
  } else {
    clip.moved(era, grip, distance)
  }

  store.set_clip(position, moved, source: "keys {position} {era.name}")
}

pub fn end_keys() { @parted = none }
