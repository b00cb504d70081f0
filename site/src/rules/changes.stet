// Says what happened to the sounds between one step of a blend and the next.
import ./arrangement { Placed }
import ./faithful { adds_up, are_alike, lists_arrivals, lists_departures }
import ./hearing { find_hidden, is_heard_in }
import ./stretches { Stretch }
import ./symbols { Row }
import ./transcript { Threshold, is_long, spoken, transcribe }
import ./word { Clip, Percent, blend, longest_move }

pub table Kind | label: Str {
  appears      | "appears"
  splits       | "splits in two"
  merges       | "merges"
  hidden       | "is hidden"
  lost         | "is lost"
  lengthens    | "lengthens"
  shortens     | "shortens"
}

// `into` is the neighbor that a sound merges into. A pause has no symbol.
pub data Change { symbol: Text?, kind: Kind, into: Text? = none }

pub type Step {
  pub readonly arrangement: List<Placed>,
  pub readonly sounds: List<Stretch>,
  pub readonly hidden: List<Bool>,
}
  claim @hidden.size == @arrangement.size

pub fn Step.new(clips: [Clip], percent: Percent, rows: [Row], threshold: Threshold) -> Step {
  claim result.arrangement == blend(clips, percent)
  claim result.sounds == spoken(transcribe(result.arrangement, rows, threshold))
  claim result.hidden == find_hidden(result.arrangement, rows, threshold)

  arrangement = blend(clips, percent)
  sounds: List<Stretch> = spoken(transcribe(arrangement, rows, threshold))
  Step { hidden: find_hidden(arrangement, rows, threshold), arrangement, sounds }
}

// The positions of the clips that make a sound. The voice is left out, since most sounds share it.
fn Step.makers(self, sound: Stretch, rows: [Row]) -> List<Int> {
  claim every at in result { 0 <= at < @arrangement.size }

  var found = List<Int>()
  for at, placed in @arrangement {
    if placed.gesture != :voiced and is_heard_in(placed, sound, @arrangement, rows) {
      found.push(at)
    }
  }

  found
}

// The changes that arrive at this percentage, in their order in the word.
pub fn changes_at(
  clips: [Clip],
  percent: Percent,
  rows: [Row],
  threshold: Threshold,
) -> List<Change> {
  claim never panics
  claim terminates
  claim if percent == 0 {
    result.is_empty()
  } else {
    result == compare(
      Step(clips, percent - 1, rows, threshold),
      Step(clips, percent, rows, threshold),
      rows,
    )
  }

  if percent == 0 { return [] }
  compare(Step(clips, percent - 1, rows, threshold), Step(clips, percent, rows, threshold), rows)
}

fn compare(earlier: Step, later: Step, rows: [Row]) -> List<Change> {
  proved require earlier.arrangement.size == later.arrangement.size

  spec was = earlier.sounds
  spec now = later.sounds

  // Something is listed just when the two steps' sounds differ.
  claim result.is_empty() == are_alike(was, now)

  // Every sound that goes is listed, and so is every sound that's new.
  claim lists_departures(result, was, now) and lists_arrivals(result, now, was)

  // For each symbol, the arrivals and departures add up to the difference between the steps.
  claim adds_up(result, was, now)

  var changes = List<Change>(), matched = 0
  for at, sound in earlier.sounds {
    invariant 0 <= matched <= now.size
    invariant if changes.is_empty() { are_alike(was[..at], now[..matched]) }
    invariant if are_alike(was, now) { changes.is_empty() and matched == at }
    invariant lists_departures(changes, was[..at], now)
      and lists_arrivals(changes, now[..matched], was)
    invariant adds_up(changes, was[..at], now[..matched])

    skipped = later.sounds[matched..].find_where(other => is_same_sound(sound, other)) else {
      changes.push(departure(sound, earlier, later, rows))
      continue
    }

    changes += later.sounds[matched..matched + skipped].map(added => arrival(added, earlier))
    if is_long(sound) != is_long(later.sounds[matched + skipped]) {
      changes.push(change(sound, if is_long(sound) { :shortens } else { :lengthens }))
    }

    matched += skipped + 1
  }

  changes + later.sounds[matched..].map(added => arrival(added, earlier))
}

// Whether two sounds, from steps that are next to each other, are one sound that has moved. They
// overlap, unless the sound is so brief that a single step can carry it past its own length.
pub fn is_same_sound(one: Stretch, other: Stretch) -> Bool {
  overlaps = one.start < other.end and other.start < one.end
  moved = max((one.start - other.start).abs(), (one.end - other.end).abs())
  one.reading == other.reading and (overlaps or moved <= longest_move)
}

fn change(sound: Stretch, kind: Kind, into: Stretch? = none) -> Change {
  Change {
    symbol: symbol_of(sound),
    kind,
    into: if into is some(heir) { symbol_of(heir) } else { none },
  }
}

pub fn symbol_of(sound: Stretch) -> Text? {
  claim match sound.reading {
    :silence => result is none
    :symbol(symbol) => result == symbol
    :unknown(_) => result == "?"
  }

  if sound.reading is :silence { none } else { sound.reading.text() }
}

fn arrival(sound: Stretch, earlier: Step) -> Change {
  claim result.symbol == symbol_of(sound) and result.kind is :appears | :splits

  was_there = earlier.sounds.any(other => is_same_sound(sound, other))
  change(sound, if was_there { :splits } else { :appears })
}

// A sound that's gone is hidden if one of its gestures is still made but no longer heard. It has
// merged if a neighbor carries its gestures on. Otherwise it's simply lost.
fn departure(sound: Stretch, earlier: Step, later: Step, rows: [Row]) -> Change {
  claim result.symbol == symbol_of(sound) and result.kind is :merges | :hidden | :lost

  if later.sounds.any(other => is_same_sound(sound, other)) {
    return change(sound, :merges, into: sound)
  }

  makers = earlier.makers(sound, rows)
  if makers.any(at => later.hidden[at] and not earlier.hidden[at]) { return change(sound, :hidden) }

  next = later.sounds.count(other => other.start < sound.start)
  neighbors = later.sounds[max(next - 1, 0)..min(next + 1, later.sounds.size)]
  shares = neighbors.map(other => (other, later.makers(other, rows).count(at => makers.has(at))))
  match shares.max_by(((_, shared)) => shared) {
    some((heir, shared)) if shared > 0 => change(sound, :merges, into: heir)
    else => change(sound, :lost)
  }
}
