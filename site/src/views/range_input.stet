// A slider that a finger can scroll the page from. The browser's own moves as the finger lands.
import ../state/touch

pub view RangeInput(position: Int, on.slide: Int, ...input) {
  action slide(to: Int) {
    restart if running

    if await touch.wait_for_tap_or_drag() { on.slide(to) }
  }

  <input ... type="range" value={position} on.input={slide(value)}/>
}
