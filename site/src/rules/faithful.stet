// What it means for a list of events to be a faithful account of one step of a blend.
// `was` has the sounds before that step, and `now` has those after it.
import ./events { Snapshot, SoundEvent, is_same_sound, symbol_of }
import ./hearing { is_heard_in }
import ./stretches { Stretch }
import ./symbols { Row }
import ./transcript { is_long }

// Whether they're the same sounds in the same order, with the same length marks.
pub spec fn are_alike(was: [Stretch], now: [Stretch]) -> Bool {
  was.size == now.size and every at in 0..was.size {
    is_same_sound(was[at], now[at]) and is_long(was[at]) == is_long(now[at])
  }
}

spec fn is_among(sound: Stretch, others: [Stretch]) -> Bool {
  any other in others { is_same_sound(sound, other) }
}

pub spec fn lists_departures(events: [SoundEvent], was: [Stretch], now: [Stretch]) -> Bool {
  every sound in was {
    is_among(sound, now) or any told in events {
      told.symbol == symbol_of(sound) and told.kind is :merges | :hidden | :lost
    }
  }
}

pub spec fn lists_arrivals(events: [SoundEvent], now: [Stretch], was: [Stretch]) -> Bool {
  every sound in now {
    is_among(sound, was)
      or any told in events { told.symbol == symbol_of(sound) and told.kind == :appears }
  }
}

pub spec fn adds_up(events: [SoundEvent], was: [Stretch], now: [Stretch]) -> Bool {
  every symbol: Text? {
    now.count(sound => symbol_of(sound) == symbol)
      == was.count(sound => symbol_of(sound) == symbol)
        + events.count(told => told.symbol == symbol and told.kind is :appears | :splits)
        - events.count(told => told.symbol == symbol and told.kind is :merges | :hidden | :lost)
  }
}

pub spec fn has_happened(
  told: SoundEvent,
  earlier: Snapshot,
  later: Snapshot,
  rows: [Row],
) -> Bool {
  match told.kind {
    :appears | :splits => any sound in later.sounds { is_origin_of(told, sound, earlier.sounds) }
    :merges | :hidden | :lost => any sound in earlier.sounds {
      is_fate_of(told, sound, earlier, later, rows)
    }
    :lengthens | :shortens => any sound in earlier.sounds {
      is_length_event_of(told, sound, later.sounds)
    }
  }
}

pub spec fn is_origin_of(told: SoundEvent, sound: Stretch, was: [Stretch]) -> Bool {
  told == SoundEvent {
    symbol: symbol_of(sound),
    kind: if is_among(sound, was) { :splits } else { :appears },
  }
}

spec fn is_length_event_of(told: SoundEvent, sound: Stretch, now: [Stretch]) -> Bool {
  told == SoundEvent {
    symbol: symbol_of(sound),
    kind: if is_long(sound) { :shortens } else { :lengthens },
  }
    and any other in now {
      is_same_sound(sound, other) and is_long(other) != is_long(sound)
    }
}

// A sound that's gone has joined its own kind, or been hidden, or passed to a neighbor. It's only
// called lost if none of those is so.
pub spec fn is_fate_of(
  told: SoundEvent,
  sound: Stretch,
  earlier: Snapshot,
  later: Snapshot,
  rows: [Row],
) -> Bool {
  opaque

  symbol = symbol_of(sound)
  if is_among(sound, later.sounds) {
    return told == SoundEvent { symbol, kind: :merges, into: symbol }
  }

  if is_newly_hidden(sound, earlier, later, rows) {
    return told == SoundEvent { symbol, kind: :hidden }
  }

  if told == SoundEvent { symbol, kind: :lost } {
    return every other in later.sounds { not is_heir(other, sound, earlier, later, rows) }
  }

  any other in later.sounds {
    is_heir(other, sound, earlier, later, rows)
      and told == SoundEvent { symbol, kind: :merges, into: symbol_of(other) }
  }
}

pub spec fn is_maker(clip: Int, sound: Stretch, snapshot: Snapshot, rows: [Row]) -> Bool {
  0 <= clip < snapshot.score.size
    and snapshot.score[clip].gesture != :voiced
    and is_heard_in(snapshot.score[clip], sound, snapshot.score, rows)
}

spec fn is_newly_hidden(sound: Stretch, earlier: Snapshot, later: Snapshot, rows: [Row]) -> Bool {
  any clip in 0..later.hidden.size {
    is_maker(clip, sound, earlier, rows) and later.hidden[clip] and not earlier.hidden[clip]
  }
}

// Whether a later sound is next to where `sound` was, and is made by one of the same clips. It has
// to be a different sound, since one only merges with its own kind by joining it.
pub spec fn is_heir(
  other: Stretch,
  sound: Stretch,
  earlier: Snapshot,
  later: Snapshot,
  rows: [Row],
) -> Bool {
  other.reading != sound.reading
    and is_next_to(other, sound, later.sounds)
    and any clip in 0..later.score.size {
      is_maker(clip, sound, earlier, rows) and is_maker(clip, other, later, rows)
    }
}

// Whether nothing is heard at any time between the two, whichever comes first.
pub spec fn is_next_to(other: Stretch, sound: Stretch, now: [Stretch]) -> Bool {
  every time in min(other.end, sound.end)..max(other.start, sound.start) {
    every between in now { time < between.start or between.end <= time }
  }
}
