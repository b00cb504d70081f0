// A clip on the timeline, which is slid or stretched by a pointer or by the arrow keys.
import page
import extra/sortable/dragging
import ../rules/score { Placed, timeline_ms }
import ../rules/word { Grip, step_ms }
import ../state/editor
import ../state/edits
import ../state/scene
import ./scale { across, whole_ms }

pub view ClipBar(at: Size, placed: Placed, level: Int) {
  var pressed_x = 0.0

  live is_hidden = scene.hidden.get(at) == true
  live times = "{whole_ms(placed.start)} to {whole_ms(placed.end)} ms"
  live drag = dragging.drag<Grip>(
    on.lift: lift(value),
    on.follow: follow(),
    on.drop: editor.drop(),
    on.cancel: editor.cancel_drag(),
  )

  // A press doesn't choose the clip yet, since that would remove a field before it had been saved.
  // The field saves when it loses the focus, which a finger's drag wouldn't move by itself.
  fn press(event: PointerEvent) {
    Window.focus("clip-{at}")
    if @drag.begin(grip_under(event), event.handle, on_handle: true) { @pressed_x = event.client_x }
  }

  fn lift(grip: Grip) {
    editor.choose(at)
    if scene.editable_arrangement() is some(arrangement) { editor.lift(at, arrangement, grip) }
  }

  fn follow() {
    lane = page.rect(".lane") else return
    steps = (@drag.pointer.x - @pressed_x) / lane.width * F64(timeline_ms / step_ms)
    editor.drag_by(steps.round().to_int_clamped(-timeline_ms, timeline_ms) * step_ms)
  }

  <button
    id="clip-{at}"
    class="plain clip"
    class.unheard={@is_hidden}
    class.absent={placed.start == placed.end}
    class.chosen={editor.chosen == at}
    aria-label="{placed.gesture.title()}, {@times}{if @is_hidden { ", hidden" } else { "" }}"
    style.left="{across(placed.start)}%"
    style.width="{across(placed.end - placed.start)}%"
    style.--level={level}
    on.click={editor.choose(at)}
    on.pointerdown={press(event)}
    on.keydown={move_by_key(at, event)}
    on.blur={editor.end_keys()}
  >
    <span class="name">
      {placed.gesture.label}
      if @is_hidden { <em>" · hidden"</em> }
    </span>
  </button>
}

fn grip_under(event: PointerEvent) -> Grip {
  margin = min(10.0, event.width / 4.0)
  if event.x < margin { :start } else if event.x > event.width - margin { :end } else { :whole }
}

fn move_by_key(at: Size, event: KeyEvent) {
  distance = match event.key {
    "ArrowLeft" => -step_ms
    "ArrowRight" => step_ms
    "Delete" | "Backspace" => return remove(at)
    else => return
  }

  event.prevent_default()
  editor.choose(at)
  if scene.editable_arrangement() is some(arrangement) {
    editor.nudge(at, arrangement, if event.shift { :end } else { :whole }, distance)
  }
}

// The focus leaves first. Otherwise the next clip would inherit it, and a held key would delete
// that too.
pub fn remove(at: Size) {
  Window.focus("timeline")
  edits.remove_clip(at)
}
