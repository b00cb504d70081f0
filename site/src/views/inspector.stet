// The exact times of the chosen clip, in every arrangement.
import icons { Icon }
import ../rules/word { Clip, Span }
import ../state/editor
import ../state/edits
import ../state/store
import ./clip_bar { remove }

pub view Inspector() {
  <div class="inspector">
    if editor.chosen is some(at) and editor.word.clips.get(at) is some(clip) {
      <ClipFields key={at} at={at} clip={clip}/>
    } else {
      <p class="hint">
        "Drag a clip to slide it, or an end to stretch it. Dashed outlines are its places at the two ends of this change."
      </p>
    }
  </div>
}

view ClipFields(at: Size, clip: Clip) {
  <label class="track-{clip.gesture.track.name} gesture">
    {clip.gesture.track.label}
    <select
      aria-label="Gesture"
      value={clip.gesture}
      on.change={edits.set_clip(at, Clip { ..clip, gesture: value })}
    >
      for gesture in clip.gesture.track.gestures() {
        <option value={gesture.name}>{gesture.label}</option>
      }
    </select>
  </label>
  <button class="ghost icon small delete" aria-label="Delete clip" on.click={remove(at)}>
    <Icon name={icons.trash_2}/>
  </button>
  <div class="spans">
    for arrangement, name in store.current.arrangements key arrangement {
      span = clip.spans.get(arrangement) else continue
      <SpanFields
        name={name}
        span={span}
        previous={clip.spans.get(arrangement - 1)}
        on.set={edits.set_clip(at, clip.with_span(arrangement, value))}
      />
    }
  </div>
}

// An end that's typed beyond the other one pushes it along.
view SpanFields(name: Str, span: Span, previous: Span?, on.set: Span) {
  <div class="span">
    <span class="name">{name}</span>
    <input
      aria-label="{name} start"
      inputmode="numeric"
      value={span.start}
      on.change={on.set(Span { start: value, end: max(value, span.end) })}
    />
    "–"
    <input
      aria-label="{name} end"
      inputmode="numeric"
      value={span.end}
      on.change={on.set(Span { start: min(value, span.start), end: value })}
    />
    if previous is some(earlier) {
      <button
        class="ghost small"
        aria-label="Match previous for {name}"
        disabled={earlier == span}
        on.click={on.set(earlier)}
      >
        "Match previous"
      </button>
    }
  </div>
}
