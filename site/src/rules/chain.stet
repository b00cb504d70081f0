// Reads a word's changes one after another. Steps are counted through the whole chain, 100 to a
// change, so an arrangement between two changes is the last step of one and the first of the next.
import ./names { most_arrangements }
import ./score { Placed }
import ./stages { Stage, find_stages, follow_blend }
import ./stretches { Stretch }
import ./symbols { Row }
import ./transcript { Threshold, transcribe }
import ./word { Percent, Slide, Word, blend, steps_per_change }

// A step of the chain, as the change that it's in and how far that has gone.
pub data Place { change: Size, percent: Percent }

// An arrangement belongs to the change that led to it, and the first to the one that leaves it.
pub fn Place.of(step: Size) -> Place {
  claim result.change * 100 + result.percent == step and (result.percent == 0) == (step == 0)

  change = max(step - 1, 0) / steps_per_change
  Place { change, percent: step - step_of(change) }
}

pub fn step_of(arrangement: Size) -> Size { arrangement * steps_per_change }

pub fn arrangement_at(step: Size) -> Size? {
  if step % steps_per_change == 0 { step / steps_per_change } else { none }
}

pub fn last_step(word: Word) -> Size { step_of(word.arrangements.size - 1) }

// Where the word's clips are at this step.
pub fn score_at(word: Word, step: Size) -> List<Placed> {
  require step <= last_step(word)

  place = Place.of(step)
  blend(word.slides(place.change), place.percent)
}

// One change of the chain: how the clips move, the sounds at each percentage, and the stages.
pub data Link { slides: List<Slide>, steps: List<List<Stretch>>, stages: List<Stage> }

pub fn follow_chain(word: Word, rows: [Row], threshold: Threshold) -> List<Link> {
  claim never panics
  claim result.size == word.arrangements.size - 1
  claim every change, link in result {
    link.slides == word.slides(change)
      and link.steps == follow_blend(word.slides(change), rows, threshold)
      and link.stages == find_stages(follow_blend(word.slides(change), rows, threshold))
  }

  List.filled_by(word.arrangements.size - 1, change => {
    slides = word.slides(change)
    steps = follow_blend(slides, rows, threshold)
    Link { slides, stages: find_stages(steps), steps }
  })
}

// The sounds at each step of the whole chain.
pub fn join_steps(links: [Link]) -> List<List<Stretch>> {
  require 0 < links.size < most_arrangements and links.all(link => link.steps.size == 101)
  claim never panics
  claim result.size == links.size * 100 + 1
  claim every step, sounds in result {
    sounds == links[Place.of(step).change].steps[Place.of(step).percent]
  }

  List.filled_by(step_of(links.size) + 1, step => {
    place = Place.of(step)
    links[place.change].steps[place.percent]
  })
}

// A change has the sounds and the stages of any word that has just its two arrangements.
pub proof fn change_stands_alone(
  word: Word,
  change: Size,
  pair: Word,
  rows: [Row],
  threshold: Threshold,
) {
  require change + 1 < word.arrangements.size
  require pair.arrangements.size == 2 and pair.clips.size == word.clips.size
  require every at, clip in word.clips {
    pair.clips[at].gesture == clip.gesture
      and pair.clips[at].spans == [clip.spans[change], clip.spans[change + 1]]
  }

  claim follow_chain(word, rows, threshold)[change] == follow_chain(pair, rows, threshold)[0]
}

// A change begins with the sounds that the one before it ended on, at the same times.
pub proof fn changes_meet(word: Word, change: Size, rows: [Row], threshold: Threshold) {
  require 0 < change < word.arrangements.size - 1

  spec links = follow_chain(word, rows, threshold)
  claim links[change].steps[0] == links[change - 1].steps[100]
  claim links[change].stages[0].spelling == links[change - 1].stages.last()?.spelling
}

// Every percentage of every change is a step of the chain, which has that blend's sounds.
pub proof fn no_step_is_skipped(
  word: Word,
  change: Size,
  percent: Percent,
  rows: [Row],
  threshold: Threshold,
) {
  require change + 1 < word.arrangements.size

  spec steps = join_steps(follow_chain(word, rows, threshold))
  claim steps.size == last_step(word) + 1
  claim steps[change * 100 + percent]
    == transcribe(blend(word.slides(change), percent), rows, threshold)
}
