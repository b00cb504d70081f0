// A box that reports where it's pressed, and then follows the pointer until that's let go. A
// finger that scrolls the page from it isn't reported.
import ../state/touch

pub view Scrubber(on.scrub: PointerEvent, children: view(), ...div) {
  var is_pressed = false

  action scrub(pointer: PointerEvent) {
    restart if running

    if await touch.wait_for_tap_or_drag() { on.scrub(pointer) }
  }

  <div
    ...
    on.pointerdown={
      @is_pressed = event.button == 0
      if @is_pressed { scrub(event) }
    }
    on.pointermove={if @is_pressed { scrub(event) }}
    on.pointerup={@is_pressed = false}
    on.pointercancel={@is_pressed = false}
  >
    children()
  </div>
}
