// A clip on the timeline, which is slid or stretched by a pointer or by the arrow keys.
import page
import extra/sortable/dragging
import widgets/toasts
import ../rules/arrangement { Placed, timeline_ms }
import ../rules/word { Era, Grip }
import ../state/editor
import ../state/scene
import ./scale { across, whole_ms }

// Clips move in steps of this size, which makes it easy to line up their edges.
const step_ms = 5

pub view ClipBar(at: Size, placed: Placed, level: Int) {
  var pressed_x = 0.0

  live is_hidden = scene.hidden.get(at) == true
  live times = "{whole_ms(placed.start)} to {whole_ms(placed.end)} ms"
  live drag = dragging.drag<Grip>(
    on.lift: if editable_era() is some(era) { editor.lift(at, era, value) },
    on.follow: follow(),
    on.drop: editor.drop(),
    on.cancel: editor.cancel_drag(),
  )

  fn press(event: PointerEvent) {
    editor.choose(at)
    if @drag.begin(grip_under(event), event.handle, on_handle: true) { @pressed_x = event.client_x }
  }

  fn follow() {
    lane = page.rect(".lane") else return
    steps = (@drag.pointer.x - @pressed_x) / lane.width * F64(timeline_ms / step_ms)
    editor.drag_by(steps.round().to_int_clamped(-timeline_ms, timeline_ms) * step_ms)
  }

  <button
    id="clip-{at}"
    class="plain clip"
    class.unheard={@is_hidden}
    class.absent={placed.start == placed.end}
    class.chosen={editor.chosen == at}
    aria-label="{placed.gesture.title()}, {@times}{if @is_hidden { ", hidden" } else { "" }}"
    style.left="{across(placed.start)}%"
    style.width="{across(placed.end - placed.start)}%"
    style.--level={level}
    on.click={editor.choose(at)}
    on.pointerdown={press(event)}
    on.keydown={move_by_key(at, event)}
  >
    <span class="name">
      {placed.gesture.label}
      if @is_hidden { <em>" · hidden"</em> }
    </span>
  </button>
}

fn grip_under(event: PointerEvent) -> Grip {
  margin = min(10.0, event.width / 4.0)
  if event.x < margin { :start } else if event.x > event.width - margin { :end } else { :whole }
}

fn move_by_key(at: Size, event: KeyEvent) {
  distance = match event.key {
    "ArrowLeft" => -step_ms
    "ArrowRight" => step_ms
    else => return
  }

  event.prevent_default()
  editor.choose(at)
  if editable_era() is some(era) {
    editor.nudge(at, era, if event.shift { :end } else { :whole }, distance)
  }
}

// A blend is worked out from its two ends, so only those can be edited.
fn editable_era() -> Era? {
  era = Era.all.first_where(it => it.percent == scene.percent)
  if era is none { explain_blend() }
  era
}

// This waits for its notice to go, so that a key that's held down doesn't pile them up.
action explain_blend() {
  skip if running

  toasts.show("This is a blend. Choose Older or Newer to move a clip.", duration: 4s)
  await sleep(4s)
}
