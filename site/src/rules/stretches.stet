// Cuts the timeline wherever its reading changes, however briefly.
import ./score { Placed, Tick, last_tick, next_edge, pose_at }
import ./symbols { Reading, Row, look_up }

pub data Stretch { reading: Reading, start: Tick, end: Tick }

pub fn Stretch.length(self) -> Int { @end - @start }

pub fn reading_at(score: [Placed], rows: [Row], time: Tick) -> Reading {
  look_up(rows, pose_at(score, time))
}

// Whether `cut` covers the time before `end` with no gaps, in stretches that are each read rightly
// throughout, and that each differ from the one before.
pub spec fn is_cut_of(cut: [Stretch], score: [Placed], rows: [Row], end: Int) -> Bool {
  (if cut.is_empty() { end == 0 } else { cut[0].start == 0 and cut[cut.size - 1].end == end })
    and every at in 1..cut.size {
      cut[at - 1].end == cut[at].start and cut[at - 1].reading != cut[at].reading
    }
    and every stretch in cut { stretch.start < stretch.end and holds(stretch, score, rows) }
}

pub spec fn holds(stretch: Stretch, score: [Placed], rows: [Row]) -> Bool {
  every time in stretch.start..stretch.end { reading_at(score, rows, time) == stretch.reading }
}

pub fn find_stretches(score: [Placed], rows: [Row]) -> List<Stretch> {
  claim is_cut_of(result, score, rows, last_tick)

  var found = List<Stretch>()
  var start: Tick = 0
  while start < last_tick {
    // Everything before `start` has been cut already.
    invariant is_cut_of(found, score, rows, start)

    end = next_edge(score, start)
    append(edit found, Stretch { reading: reading_at(score, rows, start), start, end })
    start = end
  }

  found
}

// Adds a stretch, or lengthens the last one if that reads the same.
pub fn append(edit stretches: List<Stretch>, take next: Stretch) {
  if not stretches.is_empty() and stretches[stretches.size - 1].reading == next.reading {
    stretches[stretches.size - 1].end = next.end
  } else {
    stretches.push(next)
  }
}
