// Lists the events between one step of a blend and the next, such as "[d] appears".
import ./faithful {
  adds_up, are_alike, has_happened, is_fate_of, is_heir, is_maker, is_next_to, is_origin_of,
  lists_arrivals, lists_departures,
}
import ./hearing { find_hidden, is_heard_in }
import ./score { Placed }
import ./stretches { Stretch }
import ./symbols { Row }
import ./transcript { Threshold, are_in_order, is_long, spoken, transcribe }
import ./word { Percent, Slide, blend, longest_move }

pub table Kind | label: Str {
  appears      | "appears"
  splits       | "splits in two"
  merges       | "merges"
  hidden       | "is hidden"
  lost         | "is lost"
  lengthens    | "lengthens"
  shortens     | "shortens"
}

// `into` is the neighbor that a sound merges into. A pause has no symbol.
pub data SoundEvent { symbol: Text?, kind: Kind, into: Text? = none }

// What's made and heard at one step.
pub type Snapshot {
  pub readonly score: List<Placed>,
  pub readonly sounds: List<Stretch>,
  pub readonly hidden: List<Bool>,
}
  claim are_in_order(@sounds) and every sound in @sounds { sound.start < sound.end }
  claim @hidden.size == @score.size

pub fn Snapshot.new(
  slides: [Slide],
  percent: Percent,
  rows: [Row],
  threshold: Threshold,
) -> Snapshot {
  claim result.score == blend(slides, percent)
  claim result.sounds == spoken(transcribe(result.score, rows, threshold))
  claim result.hidden == find_hidden(result.score, rows, threshold)

  score = blend(slides, percent)
  sounds: List<Stretch> = spoken(transcribe(score, rows, threshold))
  Snapshot { hidden: find_hidden(score, rows, threshold), score, sounds }
}

// The positions of the clips that make a sound. The voice is left out, since most sounds share it.
fn Snapshot.makers(self, sound: Stretch, rows: [Row]) -> List<Int> {
  claim every at in result { is_maker(at, sound, self, rows) }
  claim every at in 0..@score.size {
    if is_maker(at, sound, self, rows) { result.has(at) }
  }

  var found = List<Int>()
  for at, placed in @score {
    if placed.gesture != :voiced and is_heard_in(placed, sound, @score, rows) { found.push(at) }
  }

  found
}

// The sounds that no other separates from where a sound from another step was.
fn Snapshot.neighbors(self, sound: Stretch) -> List<Stretch> {
  claim every other in result { @sounds.has(other) and is_next_to(other, sound, @sounds) }
  claim every other in @sounds {
    if is_next_to(other, sound, @sounds) { result.has(other) }
  }

  @sounds.filter(other => {
    (from, to) = (min(other.end, sound.end), max(other.start, sound.start))
    not @sounds.any(between => max(between.start, from) < min(between.end, to))
  })
}

// The events that arrive at this percentage, in their order in the word.
pub fn events_at(
  slides: [Slide],
  percent: Percent,
  rows: [Row],
  threshold: Threshold,
) -> List<SoundEvent> {
  claim never panics
  claim terminates
  claim if percent == 0 {
    result.is_empty()
  } else {
    result == compare(
      Snapshot(slides, percent - 1, rows, threshold),
      Snapshot(slides, percent, rows, threshold),
      rows,
    )
  }

  if percent == 0 { return [] }
  compare(
    Snapshot(slides, percent - 1, rows, threshold),
    Snapshot(slides, percent, rows, threshold),
    rows,
  )
}

fn compare(earlier: Snapshot, later: Snapshot, rows: [Row]) -> List<SoundEvent> {
  proved require earlier.score.size == later.score.size

  spec was = earlier.sounds
  spec now = later.sounds

  // Something is listed just when the two steps' sounds differ.
  claim result.is_empty() == are_alike(was, now)

  // Whatever is listed has happened.
  claim every told in result { has_happened(told, earlier, later, rows) }

  // Every sound that goes is listed, and so is every sound that's new.
  claim lists_departures(result, was, now) and lists_arrivals(result, now, was)

  // For each symbol, the arrivals and departures add up to the difference between the steps.
  claim adds_up(result, was, now)

  var events = List<SoundEvent>(), matched = 0
  for at, sound in earlier.sounds {
    invariant 0 <= matched <= now.size
    invariant if events.is_empty() { are_alike(was[..at], now[..matched]) }
    invariant if are_alike(was, now) { events.is_empty() and matched == at }
    invariant lists_departures(events, was[..at], now)
      and lists_arrivals(events, now[..matched], was)
    invariant every told in events { has_happened(told, earlier, later, rows) }
    invariant adds_up(events, was[..at], now[..matched])

    skipped = later.sounds[matched..].find_where(other => is_same_sound(sound, other)) else {
      events.push(departure(sound, earlier, later, rows))
      continue
    }

    events += arrivals(later.sounds[matched..matched + skipped], earlier)
    if is_long(sound) != is_long(later.sounds[matched + skipped]) {
      events.push(event_of(sound, if is_long(sound) { :shortens } else { :lengthens }))
    }

    prove now[..matched + skipped + 1]
      == now[..matched] + now[matched..matched + skipped] + [now[matched + skipped]]
    prove symbol_of(now[matched + skipped]) == symbol_of(sound)
    matched += skipped + 1
  }

  events + arrivals(later.sounds[matched..], earlier)
}

// Whether two sounds, from steps that are next to each other, are one sound that has moved.
pub fn is_same_sound(one: Stretch, other: Stretch) -> Bool {
  spec shares_time = one.start < other.end and other.start < one.end
  claim result == (one.reading == other.reading and shares_time)

  one.reading == other.reading and one.start < other.end and other.start < one.end
}

// Wherever one step carries a sound's edges, it's still taken for itself, and never for another.
pub proof fn moved_sound_is_recognized(
  score: [Placed],
  rows: [Row],
  threshold: Threshold,
  at: Size,
  other: Size,
  moved: Stretch,
) {
  spec sounds = transcribe(score, rows, threshold)

  require at < sounds.size and other < sounds.size and moved.reading == sounds[at].reading
  require (moved.start - sounds[at].start).abs() <= longest_move
  require (moved.end - sounds[at].end).abs() <= longest_move

  claim is_same_sound(sounds[other], moved) == (other == at)

  // Two sounds that read alike have a third between them, which is too long for a step to cross.
  prove if other + 1 < at {
    sounds[other].end + longest_move < sounds[other + 1].end <= sounds[at].start
  }

  // The same goes for a like sound that comes later.
  prove if at + 1 < other {
    sounds[at].end + longest_move < sounds[at + 1].end <= sounds[other].start
  }
}

fn event_of(sound: Stretch, kind: Kind, into: Stretch? = none) -> SoundEvent {
  SoundEvent {
    symbol: symbol_of(sound),
    kind,
    into: if into is some(heir) { symbol_of(heir) } else { none },
  }
}

pub fn symbol_of(sound: Stretch) -> Text? {
  claim match sound.reading {
    :silence => result is none
    :symbol(symbol) => result == symbol
    :unknown(_) => result == "?"
  }

  if sound.reading is :silence { none } else { sound.reading.text() }
}

fn arrivals(sounds: [Stretch], earlier: Snapshot) -> List<SoundEvent> {
  claim result.size == sounds.size and adds_up(result, [], sounds)
  claim every at in 0..sounds.size { is_origin_of(result[at], sounds[at], earlier.sounds) }

  sounds.map(sound => {
    was_there = earlier.sounds.any(other => is_same_sound(sound, other))
    event_of(sound, if was_there { :splits } else { :appears })
  })
}

// A sound that's gone is hidden if one of its gestures is still made but no longer heard. It has
// merged if a neighbor carries its gestures on. Otherwise it's simply lost.
fn departure(sound: Stretch, earlier: Snapshot, later: Snapshot, rows: [Row]) -> SoundEvent {
  proved require earlier.score.size == later.score.size
  claim result.symbol == symbol_of(sound) and result.kind is :merges | :hidden | :lost
  claim is_fate_of(result, sound, earlier, later, rows)

  if later.sounds.any(other => is_same_sound(sound, other)) {
    return event_of(sound, :merges, into: sound)
  }

  makers = earlier.makers(sound, rows)
  if makers.any(at => later.hidden[at] and not earlier.hidden[at]) {
    return event_of(sound, :hidden)
  }

  heir = find_heir(sound, earlier, later, rows) else return event_of(sound, :lost)
  event_of(sound, :merges, into: heir)
}

// The neighbor that carries on the most of a sound's clips, if one carries on any.
fn find_heir(sound: Stretch, earlier: Snapshot, later: Snapshot, rows: [Row]) -> Stretch? {
  claim match result {
    some(heir) => later.sounds.has(heir) and is_heir(heir, sound, earlier, later, rows)
    none => every other in later.sounds { not is_heir(other, sound, earlier, later, rows) }
  }

  makers = earlier.makers(sound, rows)
  neighbors = later.neighbors(sound)
  var heir: Stretch? = none, most = 0
  for seen, other in neighbors {
    invariant match heir {
      some(best) =>
        most > 0 and later.sounds.has(best) and is_heir(best, sound, earlier, later, rows)
      none => most == 0
        and every passed in neighbors[..seen] { not is_heir(passed, sound, earlier, later, rows) }
    }

    if other.reading == sound.reading { continue }
    shared = later.makers(other, rows).count(at => makers.has(at))
    if shared > most { (heir, most) = (other, shared) }
  }

  heir
}
