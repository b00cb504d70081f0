// What the rules' tests build their words from. All times are in milliseconds.
import ./gestures { Gesture }
import ./names { first_names }
import ./score { Placed, ticks_per_ms }
import ./word { Clip, Ms, Slide, Span, Word }

pub fn held(gesture: Gesture, start_ms: Int, end_ms: Int) -> Placed {
  Placed { gesture, start: start_ms * ticks_per_ms, end: end_ms * ticks_per_ms }
}

// A clip with two arrangements. Unless it's given newer times, it stays where it is.
pub fn clip_of(gesture: Gesture, older: (Ms, Ms), to: (Ms, Ms)? = none) -> Clip {
  Clip { gesture, spans: [older, to else older].map(((start, end)) => Span { start, end }) }
}

pub fn slide_of(gesture: Gesture, older: (Ms, Ms), to: (Ms, Ms)? = none) -> Slide {
  clip_of(gesture, older, to: to).slide(0)
}

pub fn word_of(clips: List<Clip>) -> Word {
  Word { title: "", note: "", arrangements: first_names, clips }
}
