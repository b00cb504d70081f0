// Adds, renames and deletes a word's arrangements.
import unicode
import ./chain { Place, last_step }
import ./names { ArrangementRefusal, fewest_arrangements, most_arrangements, name_from, tidy_name }
import ./score { Placed, Tick, ticks_per_ms }
import ./stages { Stage, find_stages, follow_blend }
import ./symbols { Row }
import ./transcript { Threshold, spell, spoken, transcribe, written }
import ./word { Clip, Ms, Percent, Slide, Span, Word, blend, steps_per_change }

// The position of an arrangement that's added at this step: just after the last one that's reached.
pub fn added_position(step: Size) -> Size { step / steps_per_change + 1 }

// The new arrangement has the clips where they are at `step`, or at the nearest step of its stage
// whose spelling outlasts the rounding.
pub fn add_arrangement(
  word: Word,
  step: Size,
  typed: Str,
  rows: [Row],
  threshold: Threshold,
) -> Word {
  require step <= last_step(word)
  claim succeeds
    == (word.arrangements.size < 6
      and is_good_length(typed)
      and not word.arrangements.has(tidy_name(typed)))

  spec added = step / 100 + 1
  claim if succeeds {
    is_left_by(word, result, added) and result.arrangements[added] == tidy_name(typed)
  }

  spec change = Place.of(step).change
  spec chosen = Place.of(step).percent
  spec pinned = change * 100 + percent_to_pin(word.slides(change), chosen, rows, threshold)
  claim if succeeds {
    every position, clip in word.clips {
      is_pinned(result.clips[position].spans[added], clip, pinned)
    }
  }

  // At an arrangement there's nothing to round, so it's that one that's copied.
  claim if succeeds and step % 100 == 0 { pinned == step }

  // It's spelled like the blend that was in view, whenever some step of that stage allows.
  spec slides = word.slides(change)
  spec stage = stage_at(slides, chosen, rows, threshold)
  claim if succeeds and any percent: Percent {
    stage.has(percent) and keeps_spelling(slides, percent, rows, threshold)
  } {
    spelling(blend(result.slides(added - 1), 100), rows, threshold)
      == spelling(blend(slides, chosen), rows, threshold)
  }

  if word.arrangements.size == most_arrangements { fail ArrangementRefusal.too_many }
  name = name_from(typed)
  if word.arrangements.has(name) { fail ArrangementRefusal.taken }
  at = added_position(step)
  place = Place.of(step)
  percent = percent_to_pin(word.slides(place.change), place.percent, rows, threshold)
  clips = word.clips.map(clip => {
    Clip { ..clip, spans: inserted(clip.spans, at, span_at(clip.slide(place.change), percent)) }
  })

  longer = Word { ..word, arrangements: inserted(word.arrangements, at, name), clips }

  // The page reads the new arrangement as the very one whose spelling was tried.
  prove blend(longer.slides(at - 1), 100) == rounded_blend(slides, percent)
  longer
}

pub fn rename_arrangement(word: Word, at: Size, typed: Str) -> Word {
  require at < word.arrangements.size
  claim succeeds
    == (is_good_length(typed)
      and every other, name in word.arrangements { other == at or name != tidy_name(typed) })
  claim if succeeds {
    result.title == word.title
      and result.note == word.note
      and result.clips == word.clips
      and result.arrangements.size == word.arrangements.size
      and every other, name in word.arrangements {
        result.arrangements[other] == if other == at { tidy_name(typed) } else { name }
      }
  }

  name = name_from(typed)
  others = without(word.arrangements, at)
  if others.has(name) { fail ArrangementRefusal.taken }
  Word { ..word, arrangements: inserted(others, at, name) }
}

pub fn delete_arrangement(word: Word, at: Size) -> Word {
  require at < word.arrangements.size
  claim never panics
  claim succeeds == (word.arrangements.size > 2)
  claim if succeeds { is_left_by(result, word, at) }

  if word.arrangements.size == fewest_arrangements { fail ArrangementRefusal.too_few }
  clips = word.clips.map(clip => Clip { ..clip, spans: without(clip.spans, at) })
  Word { ..word, arrangements: without(word.arrangements, at), clips }
}

spec fn is_good_length(typed: Str) -> Bool { 1 <= unicode.grapheme_count(tidy_name(typed)) <= 20 }

// Whether `rest` is all of `whole`, in order and unaltered, but for one arrangement.
spec fn is_left_by(rest: Word, whole: Word, gone: Int) -> Bool {
  rest.title == whole.title
    and rest.note == whole.note
    and rest.arrangements.size + 1 == whole.arrangements.size
    and rest.clips.size == whole.clips.size
    and every at, name in rest.arrangements {
      name == whole.arrangements[if at < gone { at } else { at + 1 }]
    }
    and every position, clip in rest.clips {
      clip.gesture == whole.clips[position].gesture and every at, span in clip.spans {
        span == whole.clips[position].spans[if at < gone { at } else { at + 1 }]
      }
    }
}

// Whether a span is the clip's at this step: a copy at an arrangement, and else the rounded blend.
spec fn is_pinned(span: Span, clip: Clip, step: Size) -> Bool {
  (older, percent) = (clip.spans[step / 100], step % 100)
  if percent == 0 { return span == older }
  newer = clip.spans[step / 100 + 1]
  is_rounded(span.start, older.start * 100 + (newer.start - older.start) * percent)
    and is_rounded(span.end, older.end * 100 + (newer.end - older.end) * percent)
}

spec fn is_rounded(ms: Int, hundredths: Int) -> Bool { -50 <= hundredths - ms * 100 < 50 }

// The step of `chosen`'s stage that's nearest to it, of those that keep their spelling when they're
// rounded. The later one wins a tie. If there's none, it's `chosen` itself.
fn percent_to_pin(slides: [Slide], chosen: Percent, rows: [Row], threshold: Threshold) -> Percent {
  spec within = stage_at(slides, chosen, rows, threshold)
  claim within.has(result)
  claim if chosen == 0 or chosen == 100 { result == chosen }
  claim spelling(blend(slides, result), rows, threshold)
    == spelling(blend(slides, chosen), rows, threshold)
  claim keeps_spelling(slides, result, rows, threshold) or result == chosen
  claim every other: Percent {
    if within.has(other) and keeps_spelling(slides, other, rows, threshold) {
      keeps_spelling(slides, result, rows, threshold)
        and (result - chosen).abs() <= (other - chosen).abs()
        and if (result - chosen).abs() == (other - chosen).abs() { result >= other }
    }
  }

  // The ends of a change are in whole milliseconds already.
  prove if chosen == 0 or chosen == 100 { rounded_blend(slides, chosen) == blend(slides, chosen) }

  stage = stage_at(slides, chosen, rows, threshold)
  for distance in 0..=steps_per_change {
    (later, earlier) = (chosen + distance, chosen - distance)
    if stage.has(later) and is_kept(slides, later, rows, threshold) { return later }
    if stage.has(earlier) and is_kept(slides, earlier, rows, threshold) { return earlier }
  }

  chosen
}

fn stage_at(slides: [Slide], percent: Percent, rows: [Row], threshold: Threshold) -> Stage {
  claim never panics
  claim find_stages(follow_blend(slides, rows, threshold)).has(result)
  claim 0 <= result.first <= percent <= result.last <= 100
  claim every other: Percent {
    if result.has(other) {
      spelling(blend(slides, other), rows, threshold) == result.spelling
    }
  }

  find_stages(follow_blend(slides, rows, threshold)).first_where(stage => stage.has(percent))
    else panic("every step is in a stage")
}

// Whether rounding the blend at this percentage leaves its spelling as it is.
fn is_kept(slides: [Slide], percent: Percent, rows: [Row], threshold: Threshold) -> Bool {
  claim result == keeps_spelling(slides, percent, rows, threshold)

  spell(transcribe(rounded_blend(slides, percent), rows, threshold))
    == spell(transcribe(blend(slides, percent), rows, threshold))
}

spec fn keeps_spelling(
  slides: [Slide],
  percent: Percent,
  rows: [Row],
  threshold: Threshold,
) -> Bool {
  spelling(rounded_blend(slides, percent), rows, threshold)
    == spelling(blend(slides, percent), rows, threshold)
}

spec fn spelling(score: [Placed], rows: [Row], threshold: Threshold) -> [u8] {
  spoken(transcribe(score, rows, threshold)).flat_map(written)
}

fn rounded_blend(slides: [Slide], percent: Percent) -> List<Placed> {
  claim result.size == slides.size
  claim every at, slide in slides {
    result[at].gesture == slide.gesture
      and result[at].start == span_at(slide, percent).start * ticks_per_ms
      and result[at].end == span_at(slide, percent).end * ticks_per_ms
  }

  slides.map(slide => {
    span = span_at(slide, percent)
    Placed {
      gesture: slide.gesture,
      start: span.start * ticks_per_ms,
      end: span.end * ticks_per_ms,
    }
  })
}

fn span_at(slide: Slide, percent: Percent) -> Span {
  placed = slide.placed(percent)
  Span { start: nearest_ms(placed.start), end: nearest_ms(placed.end) }
}

fn nearest_ms(time: Tick) -> Ms { (time + ticks_per_ms / 2) / ticks_per_ms }

fn inserted<T: Copy>(take items: List<T>, at: Size, take item: T) -> List<T> {
  items.insert(at, item)
  items
}

fn without<T: Copy>(take items: List<T>, at: Size) -> List<T> {
  _ = items.remove(at)
  items
}
