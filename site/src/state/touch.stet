// Whether the finger that's on the page is pressing something, or scrolling. Nothing can tell
// which as it lands, so whatever acts on a press waits here to find out. For a mouse or a key,
// there's no wait.
import browser

// A browser begins to scroll within this many pixels, if it's going to.
const slop = 16.0

data Finger { id: Int, x: F64, y: F64, has_gone_sideways: Bool = false }
type Touch = clear | down(Finger) | scrolling

var touch = Touch.clear

// Returns true once the press is a tap or a sideways drag, and false if it's a scroll. It's for a
// control that the browser won't scroll from sideways.
pub fn wait_for_tap_or_drag() -> Bool {
  await until @touch is not :down(Finger { has_gone_sideways: false, .. })
  @touch is not :scrolling
}

// Returns true once the finger is lifted, and false if it scrolls.
pub fn wait_for_lift() -> Bool {
  await until @touch is not :down(_)
  @touch is not :scrolling
}

task follow_finger {
  window.on_pointerdown(event => land(event), capture: true)
  window.on_pointermove(event => follow(event), capture: true)
  window.on_pointerup(event => end_press(event, :clear), capture: true)
  window.on_pointercancel(event => end_press(event, :scrolling), capture: true)

  // A slider can go on following a finger that scrolls. Not every pen's stroke has a touchend.
  window.on_touchend(_ => end_scroll(), capture: true)
  window.on_keydown(_ => end_scroll(), capture: true)
}

fn land(event: browser.PointerEvent) {
  if not event.is_primary { return }
  @touch = if event.pointer_type == "mouse" {
    :clear
  } else {
    :down(Finger { id: event.pointer_id, x: event.client_x, y: event.client_y })
  }
}

fn follow(event: browser.PointerEvent) {
  if edit @touch is :down(finger) and finger.id == event.pointer_id {
    (across, down) = ((event.client_x - finger.x).abs(), (event.client_y - finger.y).abs())
    if across > max(slop, down) { finger.has_gone_sideways = true }
  }
}

fn end_press(event: browser.PointerEvent, next: Touch) {
  if @touch is :down(finger) and finger.id == event.pointer_id { @touch = next }
}

fn end_scroll() {
  if @touch is :scrolling { @touch = :clear }
}
