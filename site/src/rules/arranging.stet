// Adds, renames and deletes a word's arrangements.
import ./arrangement { Tick, ticks_per_ms }
import ./chain { Place, last_step }
import ./names { Refusal, fewest_arrangements, most_arrangements, name_from }
import ./word { Clip, Ms, Span, Word }

// The position of an arrangement that's added at this step: just after the last one that's reached.
pub fn added_position(step: Size) -> Size { step / 100 + 1 }

// The new arrangement has the clips where they are at `step`.
pub fn add_arrangement(word: Word, step: Size, typed: Str) -> Word {
  require step <= last_step(word)

  if word.arrangements.size == most_arrangements { fail Refusal.too_many }
  name = name_from(typed)
  if word.arrangements.has(name) { fail Refusal.taken }
  at = added_position(step)
  clips = word.clips.map(clip => {
    Clip { ..clip, spans: inserted(clip.spans, at, span_at(clip, Place.of(step))) }
  })

  Word { ..word, arrangements: inserted(word.arrangements, at, name), clips }
}

pub fn rename_arrangement(word: Word, at: Size, typed: Str) -> Word {
  require at < word.arrangements.size

  name = name_from(typed)
  others = without(word.arrangements, at)
  if others.has(name) { fail Refusal.taken }
  Word { ..word, arrangements: inserted(others, at, name) }
}

pub fn delete_arrangement(word: Word, at: Size) -> Word {
  require at < word.arrangements.size

  if word.arrangements.size == fewest_arrangements { fail Refusal.too_few }
  clips = word.clips.map(clip => Clip { ..clip, spans: without(clip.spans, at) })
  Word { ..word, arrangements: without(word.arrangements, at), clips }
}

fn span_at(clip: Clip, place: Place) -> Span {
  placed = clip.slide(place.change).placed(place.percent)
  Span { start: nearest_ms(placed.start), end: nearest_ms(placed.end) }
}

fn nearest_ms(time: Tick) -> Ms { (time + ticks_per_ms / 2) / ticks_per_ms }

fn inserted<T: Copy>(take items: List<T>, at: Size, take item: T) -> List<T> {
  items.insert(at, item)
  items
}

fn without<T: Copy>(take items: List<T>, at: Size) -> List<T> {
  _ = items.remove(at)
  items
}
