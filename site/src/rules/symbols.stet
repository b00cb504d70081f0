// The table that turns a pose into a symbol.
import json { Json }
import ./gestures { Gesture, Pose, Track }

// The table has a row for each shape of the mouth, and one of these columns for the nose and voice.
pub table Airflow | label: Str {
  voiceless       | "Voiceless"
  voiced          | "Voiced"
  nasal           | "Nasal"
  voiceless_nasal | "Voiceless nasal"
}

pub fn Airflow.of(pose: Pose) -> Airflow {
  claim (result is :nasal | :voiceless_nasal) == pose.is_nasal
  claim (result is :voiced | :nasal) == pose.is_voiced

  match (pose.is_nasal, pose.is_voiced) {
    (false, false) => :voiceless
    (false, true) => :voiced
    (true, true) => :nasal
    (true, false) => :voiceless_nasal
  }
}

// The tracks that shape the mouth, which are the ones that a row has patterns for.
pub table Part | track: Track {
  lips         | :lips
  tip          | :tip
  back         | :back
  body         | :body
}

pub type Pattern = anything | at_rest | only(Gesture)

fn Pattern.allows(self, held: Gesture?) -> Bool {
  match self {
    :anything => true
    :at_rest => held is none
    :only(gesture) => held == gesture
  }
}

// There's a pattern for each Part and a symbol for each Airflow. A blank symbol is a missing one.
pub data Row { patterns: [Pattern; 4], symbols: [Text; 4] }
pub Row is Json

pub fn Row.pattern(self, part: Part) -> Pattern { @patterns[Int(part)] }

pub fn Row.symbol(self, airflow: Airflow) -> Str {
  // Saved tables have their columns in this order, so Airflow's cases can't be rearranged.
  spec kept = match airflow {
    :voiceless => @symbols[0]
    :voiced => @symbols[1]
    :nasal => @symbols[2]
    :voiceless_nasal => @symbols[3]
  }

  claim if kept.is_blank() { result.is_empty() } else { result == kept }

  // `tidy_symbol` has trimmed the cell, but it leaves joiners, which can be part of a symbol. Old
  // work may have a cell with only those, which would be a symbol that nobody could see.
  cell = @symbols[Int(airflow)]
  if cell.is_blank() { "" } else { cell }
}

pub fn Row.fits(self, pose: Pose) -> Bool {
  // Each pattern is held against its own part of the mouth, and the nose and voice have no say.
  claim result
    == (is_met(@patterns[0], pose.lips)
      and is_met(@patterns[1], pose.tip)
      and is_met(@patterns[2], pose.back)
      and is_met(@patterns[3], pose.body))

  Part.all.all(part => @pattern(part).allows(pose.on(part.track)))
}

// This says again what `allows` does, so that a slip in either one is caught.
spec fn is_met(pattern: Pattern, held: Gesture?) -> Bool {
  pattern == :anything or pattern == if held is some(gesture) { :only(gesture) } else { :at_rest }
}

// What the table lacks. A blank cell is one gap, however many poses it's used for. Where no row
// fits, nothing says which gestures matter, so each pose is a gap of its own.
pub type Gap = blank_cell(row: Size, airflow: Airflow) | no_row(Pose)

// An unknown reading keeps its gap, so that two different gaps aren't taken for one sound.
pub type Reading = silence | symbol(Text) | unknown(Gap)

pub fn Reading.text(self) -> Str {
  match self {
    :silence => " "
    :symbol(symbol) => symbol
    :unknown(_) => "?"
  }
}

// The highest row that fits decides. That's how a closure at the lips masks one behind it.
pub fn find_row(rows: [Row], pose: Pose) -> Size? { rows.find_where(row => row.fits(pose)) }

pub fn look_up(rows: [Row], pose: Pose) -> Reading {
  claim (result is :silence) == (pose == Pose {})

  // No symbol is ever guessed, and a combination that the table lacks is unknown.
  claim if result is :symbol(shown) {
    not shown.is_blank()
      and any row in rows { row.fits(pose) and row.symbol(Airflow.of(pose)) == shown }
  }

  // A pose that no row fits is a gap of its own.
  claim if pose != Pose {} and not rows.any(row => row.fits(pose)) {
    result == :unknown(:no_row(pose))
  }

  // The highest row that fits is always the one that's used.
  claim every at in 0..rows.size {
    if pose != Pose {} and rows[at].fits(pose) and not rows[..at].any(row => row.fits(pose)) {
      cell = rows[at].symbol(Airflow.of(pose))
      if cell.is_empty() {
        result == :unknown(:blank_cell(at, Airflow.of(pose)))
      } else {
        result is :symbol(shown) and shown == cell
      }
    }
  }

  if pose == Pose {} { return :silence }
  position = find_row(rows, pose) else return :unknown(:no_row(pose))
  airflow = Airflow.of(pose)
  symbol = rows[position].symbol(airflow)
  if symbol.is_empty() { :unknown(:blank_cell(position, airflow)) } else { :symbol(symbol) }
}

// A row for just this shape of the mouth. It starts with the symbols that the shape already has.
pub fn row_for(rows: [Row], pose: Pose) -> Row {
  claim every other: Pose {
    result.fits(other)
      == (other == Pose { ..pose, is_nasal: other.is_nasal, is_voiced: other.is_voiced })
  }

  symbols: [Text; 4] = if find_row(rows, pose) is some(at) {
    rows[at].symbols
  } else {
    ["", "", "", ""]
  }

  Row {
    patterns: [exactly(pose.lips), exactly(pose.tip), exactly(pose.back), exactly(pose.body)],
    symbols,
  }
}

fn exactly(held: Gesture?) -> Pattern {
  if held is some(gesture) { :only(gesture) } else { :at_rest }
}

// Whether two poses are looked up in one cell. A pose that no row fits has one to itself.
pub spec fn share_a_cell(rows: [Row], one: Pose, other: Pose) -> Bool {
  one == other
    or (one != Pose {}
      and other != Pose {}
      and find_row(rows, one) is some(row)
      and find_row(rows, other) == row
      and Airflow.of(one) == Airflow.of(other))
}

// An unknown sound's gap can change when a row is added, though it reads no differently.
pub spec fn read_alike(one: Reading, other: Reading) -> Bool {
  one == other or (one is :unknown(_) and other is :unknown(_))
}

// Fills in the cell that a pose is looked up in, and adds a row for it if none fits.
pub fn set_symbol(edit rows: List<Row>, pose: Pose, symbol: Str) {
  // Giving an unknown sound a symbol changes how no other sound is read.
  claim every other: Pose {
    if look_up(old rows, pose) is :unknown(_) and look_up(old rows, other) is :symbol(_) {
      look_up(rows, other) == look_up(old rows, other)
    }
  }

  // Just that one cell is rewritten, and no pose goes from one cell to another.
  claim every other: Pose {
    if pose != Pose {} and not symbol.is_blank() {
      if share_a_cell(old rows, pose, other) {
        look_up(rows, other) is :symbol(shown) and shown == symbol
      } else {
        read_alike(look_up(rows, other), look_up(old rows, other))
      }
    }
  }

  claim every one: Pose {
    every other: Pose {
      share_a_cell(rows, one, other) == share_a_cell(old rows, one, other)
    }
  }

  position = find_row(rows, pose) else rows.size
  if position == rows.size { rows.push(row_for([], pose)) }
  rows[position].symbols[Int(Airflow.of(pose))] = symbol
}
