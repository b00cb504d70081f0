// Follows a blend from the older arrangement to the newer, and divides it into stages.
import ./events { events_at, is_same_sound }
import ./faithful { are_alike }
import ./stretches { Stretch }
import ./symbols { Row }
import ./transcript { Threshold, is_long, spell, spoken, transcribe, written }
import ./word { Percent, Slide, blend, steps_per_change }

// The sounds at each whole percentage of the blend.
pub fn follow_blend(slides: [Slide], rows: [Row], threshold: Threshold) -> List<List<Stretch>> {
  claim never panics
  claim terminates
  claim result.size == 101
  claim every percent: Percent {
    result[percent] == transcribe(blend(slides, percent), rows, threshold)
  }

  List.filled_by(
    steps_per_change + 1,
    percent => transcribe(blend(slides, percent), rows, threshold),
  )
}

// The word has the same sounds from the percentage `first` to `last`, inclusive.
pub data Stage { key first: Int, last: Int, spelling: Text }

pub fn Stage.has(self, percent: Int) -> Bool { @first <= percent <= @last }

// Spellings can't settle this, since one sound may take the place of another that's written alike.
fn brings_event(steps: [List<Stretch>], step: Int) -> Bool {
  require 0 < step < steps.size
  claim result == not are_alike(spoken(steps[step - 1]), spoken(steps[step]))

  (was, now) = (spoken(steps[step - 1]), spoken(steps[step]))
  if was.size != now.size { return true }
  for at, sound in was {
    if not is_same_sound(sound, now[at]) or is_long(sound) != is_long(now[at]) { return true }
  }

  false
}

// Whether the stages cover every step once and in order, show its spelling, and begin at just the
// steps that bring an event.
spec fn are_stages_of(stages: [Stage], steps: [List<Stretch>], count: Int) -> Bool {
  (if stages.is_empty() {
    count == 0
  } else {
    stages[0].first == 0 and stages[stages.size - 1].last == count - 1
  })
    and every at in 1..stages.size { stages[at].first == stages[at - 1].last + 1 }
    and every stage in stages {
      0 <= stage.first <= stage.last < count
        and count <= steps.size
        and every step in stage.first..=stage.last {
          stage.spelling == spoken(steps[step]).flat_map(written)
            and (step == 0 or brings_event(steps, step) == (step == stage.first))
        }
    }
}

pub fn find_stages(steps: [List<Stretch>]) -> List<Stage> {
  claim are_stages_of(result, steps, steps.size)

  // The page marks the stage that has the current step, so there has to be just one.
  claim every step in 0..steps.size { result.count(stage => stage.has(step)) == 1 }

  var stages = List<Stage>()
  for step, sounds in steps {
    // The stages so far are right for the steps so far.
    invariant are_stages_of(stages, steps, step)

    if step == 0 or brings_event(steps, step) {
      stages.push(Stage { first: step, last: step, spelling: spell(sounds) })
    } else {
      proof alike_are_written_alike(spoken(steps[step - 1]), spoken(sounds))
      stages[stages.size - 1].last = step
    }
  }

  stages
}

// A stage that the page lists has the spelling of each of its steps, and unless it's the first, it
// lists some event.
pub proof fn stage_tells_its_events(slides: [Slide], rows: [Row], threshold: Threshold, at: Size) {
  spec stages = find_stages(follow_blend(slides, rows, threshold))

  require at < stages.size

  claim every percent in stages[at].first..=stages[at].last {
    stages[at].spelling
      == spoken(transcribe(blend(slides, percent), rows, threshold)).flat_map(written)
  }

  spec told = events_at(slides, stages[at].first, rows, threshold)
  claim told.is_empty() == (at == 0)
}

// The page only lists the events at a stage's first step, so there must be none at its others.
pub proof fn no_event_goes_unlisted(
  slides: [Slide],
  rows: [Row],
  threshold: Threshold,
  at: Size,
  percent: Percent,
) {
  spec stages = find_stages(follow_blend(slides, rows, threshold))

  require at < stages.size and stages[at].first < percent <= stages[at].last

  claim events_at(slides, percent, rows, threshold).is_empty()
}

proof fn alike_are_written_alike(was: [Stretch], now: [Stretch]) {
  require are_alike(was, now)
  claim was.flat_map(written) == now.flat_map(written)

  if was.size > 0 {
    alike_are_written_alike(was[..was.size - 1], now[..now.size - 1])
  }
}
