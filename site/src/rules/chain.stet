// Reads a word's changes one after another. Steps are counted through the whole chain, 100 to a
// change, so an arrangement between two changes is the last step of one and the first of the next.
import ./stages { Stage, find_stages, follow_blend }
import ./stretches { Stretch }
import ./symbols { Row }
import ./transcript { Threshold }
import ./word { Percent, Slide, Word }

// A step of the chain, as the change that it's in and how far that has gone.
pub data Place { change: Size, percent: Percent }

// An arrangement belongs to the change that led to it, and the first to the one that leaves it.
pub fn Place.of(step: Size) -> Place {
  change = max(step - 1, 0) / 100
  Place { change, percent: step - change * 100 }
}

pub fn step_of(arrangement: Size) -> Size { arrangement * 100 }

pub fn arrangement_at(step: Size) -> Size? {
  if step % 100 == 0 { step / 100 } else { none }
}

pub fn last_step(word: Word) -> Size { step_of(word.arrangements.size - 1) }

// One change of the chain: how the clips move, the sounds at each percentage, and the stages.
pub data Link { slides: List<Slide>, steps: List<List<Stretch>>, stages: List<Stage> }

pub fn follow_chain(word: Word, rows: [Row], threshold: Threshold) -> List<Link> {
  List.filled_by(word.arrangements.size - 1, change => {
    slides = word.slides(change)
    steps = follow_blend(slides, rows, threshold)
    Link { slides, stages: find_stages(steps), steps }
  })
}

// The sounds at each step of the whole chain.
pub fn join_steps(links: [Link]) -> List<List<Stretch>> {
  require not links.is_empty()

  List.filled_by(step_of(links.size) + 1, step => {
    place = Place.of(step)
    links[place.change].steps[place.percent]
  })
}
