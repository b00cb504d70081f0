// Follows a blend from the older arrangement to the newer, and divides it into stages.
import ./changes { changes_at }
import ./faithful { are_alike }
import ./stretches { Stretch }
import ./symbols { Row }
import ./transcript { Threshold, spell, spoken, transcribe, written }
import ./word { Clip, Percent, blend }

// The sounds at each whole percentage of the blend.
pub fn follow_blend(clips: [Clip], rows: [Row], threshold: Threshold) -> List<List<Stretch>> {
  claim never panics
  claim terminates
  claim result.size == 101
  claim every percent: Percent {
    result[percent] == transcribe(blend(clips, percent), rows, threshold)
  }

  List.filled_by(101, percent => transcribe(blend(clips, percent), rows, threshold))
}

pub fn spell_steps(steps: [List<Stretch>]) -> List<Text> {
  claim result.size == steps.size
  claim every at in 0..steps.size { result[at] == spoken(steps[at]).flat_map(written) }

  steps.map(sounds => spell(sounds))
}

// The word is spelled the same way from the percentage `first` to `last`, inclusive.
pub data Stage { key first: Int, last: Int, spelling: Text }

pub fn Stage.has(self, percent: Int) -> Bool { @first <= percent <= @last }

// Whether the stages cover every step once and in order, show its spelling, and each bring a
// change.
spec fn are_stages_of(stages: [Stage], spellings: [Text], count: Int) -> Bool {
  (if stages.is_empty() {
    count == 0
  } else {
    stages[0].first == 0 and stages[stages.size - 1].last == count - 1
  })
    and every at in 1..stages.size {
      stages[at].first == stages[at - 1].last + 1 and stages[at].spelling != stages[at - 1].spelling
    }
    and every stage in stages {
      0 <= stage.first <= stage.last < count
        and count <= spellings.size
        and every step in stage.first..=stage.last { spellings[step] == stage.spelling }
    }
}

pub fn find_stages(spellings: [Text]) -> List<Stage> {
  claim are_stages_of(result, spellings, spellings.size)

  // The page marks the stage that has the current step, so there has to be just one.
  claim every step in 0..spellings.size { result.count(stage => stage.has(step)) == 1 }

  var stages = List<Stage>()
  for step, spelling in spellings {
    // The stages so far are right for the steps so far.
    invariant are_stages_of(stages, spellings, step)

    if not stages.is_empty() and stages[stages.size - 1].spelling == spelling {
      stages[stages.size - 1].last = step
    } else {
      stages.push(Stage { first: step, last: step, spelling })
    }
  }

  stages
}

// A stage that the page lists has the spelling of each of its steps, and unless it's the first, it
// says what changed.
pub proof fn stage_tells_its_change(clips: [Clip], rows: [Row], threshold: Threshold, at: Size) {
  spec spellings = spell_steps(follow_blend(clips, rows, threshold))
  spec stages = find_stages(spellings)

  require at < stages.size

  claim every percent in stages[at].first..=stages[at].last {
    stages[at].spelling
      == spoken(transcribe(blend(clips, percent), rows, threshold)).flat_map(written)
  }

  spec told = changes_at(clips, stages[at].first, rows, threshold)
  claim told.is_empty() == (at == 0)

  // If nothing were listed, the sounds would be alike, and so no new stage would have begun.
  if at > 0 {
    percent = stages[at].first
    was = spoken(transcribe(blend(clips, percent - 1), rows, threshold))
    now = spoken(transcribe(blend(clips, percent), rows, threshold))
    if are_alike(was, now) { alike_are_written_alike(was, now) }
  }
}

// The page only lists the changes at a stage's first step, so there must be none at its others.
pub proof fn no_change_goes_unlisted(
  clips: [Clip],
  rows: [Row],
  threshold: Threshold,
  at: Size,
  percent: Percent,
) {
  spec stages = find_stages(spell_steps(follow_blend(clips, rows, threshold)))

  require at < stages.size and stages[at].first < percent <= stages[at].last

  claim changes_at(clips, percent, rows, threshold).is_empty()
}

proof fn alike_are_written_alike(was: [Stretch], now: [Stretch]) {
  require are_alike(was, now)
  claim was.flat_map(written) == now.flat_map(written)

  if was.size > 0 {
    alike_are_written_alike(was[..was.size - 1], now[..now.size - 1])
  }
}
