// A word is a set of clips, each of which has an older and a newer place on the timeline.
import json { Json }
import ./arrangement { Placed, Tick, ticks_per_ms, timeline_ms }
import ./gestures { Gesture }

pub type Ms = Int where 0 <= it <= timeline_ms, "Use a whole number from 0 to 700."

// How far a blend has gone from the older arrangement toward the newer.
pub type Percent = Int where 0 <= it <= 100

pub table Era | label: Str | percent: Percent {
  older       | "Older"    | 0
  newer       | "Newer"    | 100
}

// A span with no length is how a clip is left out of one arrangement. It's the point that the clip
// grows from, or shrinks to, in a blend.
pub data Span { start: Ms, end: Ms } where start <= end

pub fn Span.length(self) -> Ms { @end - @start }

// Clips move in steps of this size, which makes it easy to line up their edges.
pub const step_ms = 5

// The part of a clip that's being moved.
pub type Grip = whole | start | end

// Moves a span, or one of its ends, as near to `distance` as there's room for.
pub fn Span.moved(self, grip: Grip, distance: Int) -> Span {
  claim if grip == :whole { result.length() == @length() }
  claim if grip == :start { result.end == @end }
  claim if grip == :end { result.start == @start }

  // It goes the whole distance, unless an end of the timeline or its own other end is in the way.
  claim match grip {
    :whole => result.start == min(max(@start + distance, 0), timeline_ms - (@end - @start))
    :start => result.start == min(max(@start + distance, 0), @end)
    :end => result.end == min(max(@end + distance, @start), timeline_ms)
  }

  match grip {
    :whole => {
      shift = distance.clamp(-@start, timeline_ms - @end)
      Span { start: @start + shift, end: @end + shift }
    }
    :start => Span { start: @start + distance.clamp(-@start, @length()), end: @end }
    :end => Span { start: @start, end: @end + distance.clamp(-@length(), timeline_ms - @end) }
  }
}

pub data Clip { gesture: Gesture, older: Span, newer: Span }

// A clip that takes no part in the change.
pub fn Clip.steady(gesture: Gesture, span: Span) -> Clip {
  Clip { gesture, older: span, newer: span }
}

// A new clip is centered on `time`. One that's added to the older arrangement is inherited by the
// newer, and one that's added to the newer grows out of nothing.
pub fn Clip.new(gesture: Gesture, time: Ms, era: Era) -> Clip {
  span = Span { start: 0, end: 100 }.moved(:whole, time - time % step_ms - 50)
  middle = Span { start: span.start + 50, end: span.start + 50 }
  Clip { gesture, older: if era == :older { span } else { middle }, newer: span }
}

pub fn Clip.is_steady(self) -> Bool { @older == @newer }

pub fn Clip.span(self, era: Era) -> Span {
  if era == :older { @older } else { @newer }
}

pub fn Clip.with_span(self, era: Era, span: Span) -> Clip {
  if era == :older { Clip { ..self, older: span } } else { Clip { ..self, newer: span } }
}

// The newer arrangement inherits from the older. So a steady clip that's moved in the older one
// stays steady, and laying out a word doesn't make a sound change by accident.
pub fn Clip.moved(self, era: Era, grip: Grip, distance: Int) -> Clip {
  claim result.gesture == @gesture
  claim if era == :newer {
    result.newer == @newer.moved(grip, distance) and result.older == @older
  }

  claim if era == :older {
    result.older == @older.moved(grip, distance)
      and result.newer == if @older == @newer { result.older } else { @newer }
  }

  span = @span(era).moved(grip, distance)
  if era == :older and @is_steady() { Clip.steady(@gesture, span) } else { @with_span(era, span) }
}

pub fn Clip.placed(self, percent: Percent) -> Placed {
  claim result.gesture == @gesture and result.start <= result.end
  claim every era: Era {
    if percent == era.percent {
      result.start == @span(era).start * ticks_per_ms
        and result.end == @span(era).end * ticks_per_ms
    }
  }

  // Each edge has gone that share of its way. One percent of a millisecond is a tick.
  claim result.start == @older.start * ticks_per_ms + (@newer.start - @older.start) * percent
  claim result.end == @older.end * ticks_per_ms + (@newer.end - @older.end) * percent

  Placed {
    gesture: @gesture,
    start: between(@older.start, @newer.start, percent),
    end: between(@older.end, @newer.end, percent),
  }
}

// A tick is a hundredth of a millisecond, so weighting by percentages gives ticks.
fn between(older: Ms, newer: Ms, percent: Percent) -> Tick {
  claim min(older, newer) * ticks_per_ms <= result <= max(older, newer) * ticks_per_ms

  older * (100 - percent) + newer * percent
}

// In one step an edge moves by at most a hundredth of the timeline, which is this many ticks.
pub const longest_move = timeline_ms

// A blend never takes an edge beyond either of its two places, or back the way that it came.
pub proof fn blend_keeps_its_course(clip: Clip, earlier: Percent, later: Percent) {
  require earlier <= later

  spec (from, to) = (clip.placed(earlier), clip.placed(later))
  claim is_on_course(clip.older.start, from.start, to.start, clip.newer.start)
  claim is_on_course(clip.older.end, from.end, to.end, clip.newer.end)
}

spec fn is_on_course(older: Ms, from: Tick, to: Tick, newer: Ms) -> Bool {
  (first, last) = (older * ticks_per_ms, newer * ticks_per_ms)
  first <= from <= to <= last or first >= from >= to >= last
}

pub proof fn blend_never_jumps(clip: Clip, percent: Percent) {
  require percent > 0

  spec (from, to) = (clip.placed(percent - 1), clip.placed(percent))
  claim (to.start - from.start).abs() <= longest_move and (to.end - from.end).abs() <= longest_move
}

// Each clip keeps its position in the list, which is how the page knows which one is hidden.
pub fn blend(clips: [Clip], percent: Percent) -> List<Placed> {
  claim result.size == clips.size
  claim every at in 0..clips.size { result[at] == clips[at].placed(percent) }

  clips.map(clip => clip.placed(percent))
}

pub data Word { title: Text, note: Text, clips: List<Clip> }
pub Word is Json
