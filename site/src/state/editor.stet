// The clip that's chosen, and the one that's being dragged.
import ../rules/word { Grip, Word }
import ./edits
import ./history
import ./store

// A drag isn't saved until it's dropped, so one that's interrupted leaves nothing behind.
data Drag { edition: Int, position: Size, arrangement: Size, grip: Grip, distance: Int = 0 }
data Choice { edition: Int, position: Size }

var drag: Drag? = none
var choice: Choice? = none

// A run of keys is one move, like a drag, so it can take a clip through its place in a later
// arrangement without picking that up. `last` is the last arrangement that the run moves.
data Run { clip: Choice, arrangement: Size, last: Size }

var run: Run? = none

pub live chosen: Size? = if @choice is some(it) and it.edition == history.edition {
  it.position
} else {
  none
}

live held: Drag? = if @drag is some(it) and it.edition == history.edition { it } else { none }

// The open word, as it would be if the drag ended now.
pub live word = with_drag(store.current, @held)

fn with_drag(take dragged: Word, drag: Drag?) -> Word {
  if drag is some(it) and dragged.clips.get(it.position) is some(clip) {
    dragged.clips[it.position] = clip.moved(it.arrangement, it.grip, it.distance)
  }

  dragged
}

pub fn choose(position: Size) { @choice = Choice { edition: history.edition, position } }

pub fn lift(position: Size, arrangement: Size, grip: Grip) {
  end_keys()
  @drag = Drag { edition: history.edition, position, arrangement, grip }
}

pub fn drag_by(distance: Int) {
  if edit @drag is some(it) { it.distance = distance }
}

pub fn drop() {
  if @held is some(it) { edits.set_clip(it.position, @word.clips[it.position]) }
  cancel_drag()
}

pub fn cancel_drag() { @drag = none }

pub fn nudge(position: Size, arrangement: Size, grip: Grip, distance: Int) {
  cancel_drag()
  (clip, nudged) = (@word.clips[position], Choice { edition: history.edition, position })
  last = if @run is some(it) and it.clip == nudged and it.arrangement == arrangement {
    it.last
  } else {
    clip.last_heir(arrangement)
  }

  @run = Run { clip: nudged, arrangement, last }
  moved = clip.moved(arrangement, grip, distance, last: last)
  edits.set_clip(position, moved, source: "keys {position} {arrangement}")
}

pub fn end_keys() { @run = none }
