// Cuts the timeline wherever its reading changes, however briefly.
import ./arrangement { Placed, Tick, last_tick, next_edge, pose_at }
import ./symbols { Reading, Row, look_up }

pub data Stretch { reading: Reading, start: Tick, end: Tick }

pub fn Stretch.length(self) -> Int { @end - @start }

pub fn reading_at(arrangement: [Placed], rows: [Row], time: Tick) -> Reading {
  look_up(rows, pose_at(arrangement, time))
}

// Whether `cut` covers the time before `end` with no gaps, in stretches that are each read rightly
// throughout, and that each differ from the one before.
pub spec fn is_cut_of(cut: [Stretch], arrangement: [Placed], rows: [Row], end: Int) -> Bool {
  (if cut.is_empty() { end == 0 } else { cut[0].start == 0 and cut[cut.size - 1].end == end })
    and every at in 1..cut.size {
      cut[at - 1].end == cut[at].start and cut[at - 1].reading != cut[at].reading
    }
    and every stretch in cut {
      stretch.start < stretch.end and holds(stretch, arrangement, rows)
    }
}

pub spec fn holds(stretch: Stretch, arrangement: [Placed], rows: [Row]) -> Bool {
  every time in stretch.start..stretch.end {
    reading_at(arrangement, rows, time) == stretch.reading
  }
}

pub fn find_stretches(arrangement: [Placed], rows: [Row]) -> List<Stretch> {
  claim is_cut_of(result, arrangement, rows, last_tick)

  var found = List<Stretch>()
  var start: Tick = 0
  while start < last_tick {
    // Everything before `start` has been cut already.
    invariant is_cut_of(found, arrangement, rows, start)

    end = next_edge(arrangement, start)
    append(edit found, Stretch { reading: reading_at(arrangement, rows, start), start, end })
    start = end
  }

  found
}

// Adds a stretch, or lengthens the last one if that reads the same.
pub fn append(edit stretches: List<Stretch>, take next: Stretch) {
  if not stretches.is_empty() and stretches[stretches.size - 1].reading == next.reading {
    stretches[stretches.size - 1].end = next.end
  } else {
    stretches.push(next)
  }
}
