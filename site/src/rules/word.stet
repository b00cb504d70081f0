// A word is a set of clips, each of which has a place on the timeline in every arrangement.
import json { Json }
import ./gestures { Gesture }
import ./names { Names, first_names }
import ./score { Placed, Tick, ticks_per_ms, timeline_ms }

pub type Ms = Int where 0 <= it <= timeline_ms, "Use a whole number from 0 to 700."

// A change goes from one arrangement to the next, in steps of 1%.
pub const steps_per_change = 100

// How far a blend has gone from one arrangement toward the next.
pub type Percent = Int where 0 <= it <= 100

// A span with no length is how a clip is left out of one arrangement. It's the point that the clip
// grows from, or shrinks to, in a blend.
pub data Span { start: Ms, end: Ms } where start <= end

pub fn Span.length(self) -> Ms { @end - @start }

// Clips move in steps of this size, which makes it easy to line up their edges.
pub const step_ms = 5

// The part of a clip that's being moved.
pub type Grip = whole | start | end

// Moves a span, or one of its ends, as near to `distance` as there's room for.
pub fn Span.moved(self, grip: Grip, distance: Int) -> Span {
  claim if grip == :whole { result.length() == @length() }
  claim if grip == :start { result.end == @end }
  claim if grip == :end { result.start == @start }

  // It goes the whole distance, unless an end of the timeline or its own other end is in the way.
  claim match grip {
    :whole => result.start == min(max(@start + distance, 0), timeline_ms - (@end - @start))
    :start => result.start == min(max(@start + distance, 0), @end)
    :end => result.end == min(max(@end + distance, @start), timeline_ms)
  }

  match grip {
    :whole => {
      shift = distance.clamp(-@start, timeline_ms - @end)
      Span { start: @start + shift, end: @end + shift }
    }
    :start => Span { start: @start + distance.clamp(-@start, @length()), end: @end }
    :end => Span { start: @start, end: @end + distance.clamp(-@length(), timeline_ms - @end) }
  }
}

// `spans` has the clip's times in each of its word's arrangements, in order.
pub data Clip { gesture: Gesture, spans: List<Span> }

const new_clip_ms = 100

// A new clip is centered on `time`, in one of a word's `count` arrangements. The later ones inherit
// it, and it grows out of nothing from the earlier ones.
pub fn Clip.new(gesture: Gesture, time: Ms, arrangement: Size, count: Size) -> Clip {
  require arrangement < count
  claim result.gesture == gesture and result.spans.size == count

  spec added = result.spans[arrangement]
  claim added.length() == 100 and added.start <= time <= added.end
  claim every at, span in result.spans {
    if at < arrangement {
      span.start == span.end and 2 * span.start == added.start + added.end
    } else {
      span == added
    }
  }

  half = new_clip_ms / 2
  span = Span { start: 0, end: new_clip_ms }.moved(:whole, time - time % step_ms - half)
  middle = Span { start: span.start + half, end: span.start + half }
  Clip { gesture, spans: List.filled_by(count, at => if at < arrangement { middle } else { span }) }
}

pub fn Clip.with_span(self, arrangement: Size, span: Span) -> Clip {
  require arrangement < @spans.size
  claim result.gesture == @gesture and result.spans.size == @spans.size
  claim every at, was in @spans {
    result.spans[at] == if at == arrangement { span } else { was }
  }

  var spans = copy @spans
  spans[arrangement] = span
  Clip { ..self, spans }
}

// The last arrangement that inherits a move from this one, which is itself if none does. So laying
// out a word doesn't make a sound change by accident.
pub fn Clip.last_heir(self, arrangement: Size) -> Size {
  require arrangement < @spans.size
  claim arrangement <= result < @spans.size
  claim every at in arrangement..=result { @spans[at] == @spans[arrangement] }
  claim @spans.get(result + 1) != @spans[arrangement]

  var last = arrangement
  while last + 1 < @spans.size and @spans[last + 1] == @spans[arrangement] { last += 1 }
  last
}

// Moves the clip in one arrangement, and in those that inherit from it. If this is part of a longer
// move, `last` is the last heir that it had when that began.
pub fn Clip.moved(self, arrangement: Size, grip: Grip, distance: Int, last: Size? = none) -> Clip {
  require arrangement < @spans.size
  require last is none or (last is some(given) and given >= arrangement)
  claim result.gesture == @gesture and result.spans.size == @spans.size
  claim result.spans[arrangement] == @spans[arrangement].moved(grip, distance)

  // History that comes before the move is never altered.
  claim every at in 0..arrangement { result.spans[at] == @spans[at] }

  // A later arrangement follows just if the clip had the same times all the way there.
  claim every at in arrangement..@spans.size {
    if at <= (last else at) and every on in arrangement..=at { @spans[on] == @spans[arrangement] } {
      result.spans[at] == result.spans[arrangement]
    } else {
      result.spans[at] == @spans[at]
    }
  }

  span = @spans[arrangement].moved(grip, distance)
  reach = min(@last_heir(arrangement), last else @spans.size)
  spans =
    List.filled_by(@spans.size, at => if arrangement <= at <= reach { span } else { @spans[at] })
  Clip { ..self, spans }
}

// A clip's part in one change, which goes from an older arrangement to the next.
pub data Slide { gesture: Gesture, older: Span, newer: Span }

// A change has the number of the arrangement that it leaves.
pub fn Clip.slide(self, change: Size) -> Slide {
  require change + 1 < @spans.size

  Slide { gesture: @gesture, older: @spans[change], newer: @spans[change + 1] }
}

pub fn Slide.is_steady(self) -> Bool { @older == @newer }

pub fn Slide.placed(self, percent: Percent) -> Placed {
  claim result.gesture == @gesture and result.start <= result.end

  // Each edge has gone that share of its way. One percent of a millisecond is a tick.
  claim result.start == @older.start * ticks_per_ms + (@newer.start - @older.start) * percent
  claim result.end == @older.end * ticks_per_ms + (@newer.end - @older.end) * percent

  Placed {
    gesture: @gesture,
    start: between(@older.start, @newer.start, percent),
    end: between(@older.end, @newer.end, percent),
  }
}

// A tick is a hundredth of a millisecond, so weighting by percentages gives ticks.
fn between(older: Ms, newer: Ms, percent: Percent) -> Tick {
  claim min(older, newer) * ticks_per_ms <= result <= max(older, newer) * ticks_per_ms

  older * (steps_per_change - percent) + newer * percent
}

// In one step an edge moves by at most a hundredth of the timeline, which is this many ticks.
pub const longest_move = timeline_ms

// A blend never takes an edge beyond either of its two places, or back the way that it came.
pub proof fn blend_keeps_its_course(slide: Slide, earlier: Percent, later: Percent) {
  require earlier <= later

  spec (from, to) = (slide.placed(earlier), slide.placed(later))
  claim is_on_course(slide.older.start, from.start, to.start, slide.newer.start)
  claim is_on_course(slide.older.end, from.end, to.end, slide.newer.end)
}

spec fn is_on_course(older: Ms, from: Tick, to: Tick, newer: Ms) -> Bool {
  (first, last) = (older * ticks_per_ms, newer * ticks_per_ms)
  first <= from <= to <= last or first >= from >= to >= last
}

pub proof fn blend_never_jumps(slide: Slide, percent: Percent) {
  require percent > 0

  spec (from, to) = (slide.placed(percent - 1), slide.placed(percent))
  claim (to.start - from.start).abs() <= longest_move and (to.end - from.end).abs() <= longest_move
}

// Each clip keeps its position in the list, which is how the page knows which one is hidden.
pub fn blend(slides: [Slide], percent: Percent) -> List<Placed> {
  claim result.size == slides.size
  claim every at in 0..slides.size { result[at] == slides[at].placed(percent) }

  slides.map(slide => slide.placed(percent))
}

pub data Word { title: Text, note: Text, arrangements: Names, clips: List<Clip> }
  where clips.all(clip => clip.spans.size == arrangements.size)

pub Word is Json {
  version = 2
  fn upgrade(take saved: WordV1) -> Word {
    claim result.title == saved.title and result.note == saved.note
    claim result.arrangements == ["Older", "Newer"] and result.clips.size == saved.clips.size
    claim every at, clip in saved.clips {
      result.clips[at].gesture == clip.gesture
        and result.clips[at].spans == [clip.older, clip.newer]
    }

    clips = saved.clips.map(clip => Clip { gesture: clip.gesture, spans: [clip.older, clip.newer] })
    Word { title: saved.title, note: saved.note, arrangements: first_names, clips }
  }
}

// This is how a word was saved when each had just an older and a newer arrangement.
data WordV1 { title: Text, note: Text, clips: List<ClipV1> }
data ClipV1 { gesture: Gesture, older: Span, newer: Span }
pub WordV1 is Json

// The word's clips, as they move in one of its changes.
pub fn Word.slides(self, change: Size) -> List<Slide> {
  require change + 1 < @arrangements.size
  claim result.size == @clips.size
  claim every at, clip in @clips {
    result[at].gesture == clip.gesture
      and result[at].older == clip.spans[change]
      and result[at].newer == clip.spans[change + 1]
  }

  @clips.map(clip => clip.slide(change))
}

// The names of the two arrangements that a change runs between.
pub fn Word.ends_of(self, change: Size) -> (Text, Text) {
  require change + 1 < @arrangements.size

  (@arrangements[change], @arrangements[change + 1])
}

// A change's title, as in "Older → Newer".
pub fn Word.title_of(self, change: Size) -> Text {
  (older, newer) = @ends_of(change)
  "{older} → {newer}"
}
