// What it means for a list of changes to be a faithful account of one step of a blend.
// `was` has the sounds before that step, and `now` has those after it.
import ./changes { Change, is_same_sound, symbol_of }
import ./stretches { Stretch }
import ./transcript { is_long }

// Whether they're the same sounds in the same order, with the same length marks.
pub spec fn are_alike(was: [Stretch], now: [Stretch]) -> Bool {
  was.size == now.size and every at in 0..was.size {
    is_same_sound(was[at], now[at]) and is_long(was[at]) == is_long(now[at])
  }
}

spec fn is_among(sound: Stretch, others: [Stretch]) -> Bool {
  any other in others { is_same_sound(sound, other) }
}

pub spec fn lists_departures(changes: [Change], was: [Stretch], now: [Stretch]) -> Bool {
  every sound in was {
    is_among(sound, now) or any told in changes {
      told.symbol == symbol_of(sound) and told.kind is :merges | :hidden | :lost
    }
  }
}

pub spec fn lists_arrivals(changes: [Change], now: [Stretch], was: [Stretch]) -> Bool {
  every sound in now {
    is_among(sound, was)
      or any told in changes { told.symbol == symbol_of(sound) and told.kind == :appears }
  }
}

pub spec fn adds_up(changes: [Change], was: [Stretch], now: [Stretch]) -> Bool {
  every symbol: Text? {
    now.count(sound => symbol_of(sound) == symbol)
      == was.count(sound => symbol_of(sound) == symbol)
        + changes.count(told => told.symbol == symbol and told.kind is :appears | :splits)
        - changes.count(told => told.symbol == symbol and told.kind is :merges | :hidden | :lost)
  }
}
