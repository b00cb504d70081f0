// A box that reports where it's pressed, and then follows the pointer until that's let go.
pub view Scrubber(on.scrub: PointerEvent, children: view(), ...div) {
  var is_pressed = false

  <div
    ...
    on.pointerdown={
      @is_pressed = event.button == 0
      if @is_pressed { on.scrub(event) }
    }
    on.pointermove={if @is_pressed { on.scrub(event) }}
    on.pointerup={@is_pressed = false}
    on.pointercancel={@is_pressed = false}
  >
    children()
  </div>
}
