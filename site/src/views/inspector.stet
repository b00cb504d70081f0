// The exact times of the chosen clip, in both arrangements.
import icons { Icon }
import ../rules/word { Clip, Era, Span }
import ../state/editor
import ../state/store
import ./clip_bar { remove }

pub view Inspector() {
  <div class="inspector">
    if editor.chosen is some(at) and editor.clips.get(at) is some(clip) {
      <ClipFields key={at} at={at} clip={clip}/>
    } else {
      <p class="hint">
        "Drag a clip to slide it, or an end to stretch it. A dashed outline is its place in the other arrangement."
      </p>
    }
  </div>
}

view ClipFields(at: Size, clip: Clip) {
  <label class="track-{clip.gesture.track.name} gesture">
    {clip.gesture.track.label}
    <select
      aria-label="Gesture"
      value={clip.gesture}
      on.change={store.set_clip(at, Clip { ..clip, gesture: value })}
    >
      for gesture in clip.gesture.track.gestures() {
        <option value={gesture.name}>{gesture.label}</option>
      }
    </select>
  </label>
  for era in Era.all {
    <SpanFields
      era={era}
      span={clip.span(era)}
      on.set={store.set_clip(at, clip.with_span(era, value))}
    />
  }
  <div class="buttons">
    <button
      class="ghost small"
      disabled={clip.is_steady()}
      on.click={store.set_clip(at, Clip.steady(clip.gesture, clip.older))}
    >
      "Match older"
    </button>
    <button class="ghost icon small" aria-label="Delete clip" on.click={remove(at)}>
      <Icon name={icons.trash_2}/>
    </button>
  </div>
}

// An end that's typed beyond the other one pushes it along.
view SpanFields(era: Era, span: Span, on.set: Span) {
  <div class="span">
    {era.label}
    <input
      aria-label="{era.label} start"
      inputmode="numeric"
      value={span.start}
      on.change={on.set(Span { start: value, end: max(value, span.end) })}
    />
    "–"
    <input
      aria-label="{era.label} end"
      inputmode="numeric"
      value={span.end}
      on.change={on.set(Span { start: min(value, span.start), end: value })}
    />
  </div>
}
