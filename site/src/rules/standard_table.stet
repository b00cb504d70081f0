// The table that a new notebook starts with. Tight constrictions come above loose ones, and those
// at the front of the mouth above those behind them, since that's the order in which they mask.
import ./gestures { Gesture }
import ./symbols { Part, Pattern, Row }

pub const standard_rows: List<Row> = [
  row([:lips_closed], ["p", "b", "m", "m̥"]),
  row([:tip_closed], ["t", "d", "n", "n̥"]),
  row([:back_closed, :lips_rounded], ["kʷ", "gʷ", "ŋʷ", ""]),
  row([:back_closed], ["k", "g", "ŋ", "ŋ̊"]),
  row([:lip_on_teeth], ["f", "v", "ɱ", ""]),
  row([:tip_on_teeth], ["θ", "ð", "", ""]),
  row([:tip_grooved], ["s", "z", "", ""]),
  row([:tip_domed], ["ʃ", "ʒ", "", ""]),
  row([:back_narrow], ["x", "ɣ", "", ""]),
  row([:tip_trilled], ["r̥", "r", "", ""]),
  row([:tip_lateral], ["l̥", "l", "", ""]),
  vowel([:high_front, :lips_rounded], "y", "ỹ"),
  vowel([:high_front], "i", "ĩ"),
  vowel([:high_central, :lips_rounded], "ʉ", "ʉ̃"),
  vowel([:high_central], "ɨ", "ɨ̃"),
  vowel([:high_back, :lips_rounded], "u", "ũ"),
  vowel([:high_back], "ɯ", "ɯ̃"),
  vowel([:mid_front, :lips_rounded], "ø", "ø̃"),
  vowel([:mid_front], "e", "ẽ"),
  vowel([:mid_central, :lips_rounded], "ɵ", "ɵ̃"),
  vowel([:mid_central], "ə", "ə̃"),
  vowel([:mid_back, :lips_rounded], "o", "õ"),
  vowel([:mid_back], "ɤ", "ɤ̃"),
  vowel([:low_front], "æ", "æ̃"),
  vowel([:low_central], "a", "ã"),
  vowel([:low_back, :lips_rounded], "ɒ", "ɒ̃"),
  vowel([:low_back], "ɑ", "ɑ̃"),
  Row {
    patterns: [:only(:lips_rounded), :at_rest, :at_rest, :at_rest],
    symbols: ["ʍ", "w", "w̃", ""],
  },
  Row { patterns: [:at_rest, :at_rest, :at_rest, :at_rest], symbols: ["", "ə", "ə̃", ""] },
]

// A row that asks for these gestures, whatever the other parts of the mouth are doing.
fn row(needed: [Gesture], take symbols: [Text; 4]) -> Row {
  var patterns = [Pattern.anything; 4]
  for part in Part.all {
    if needed.first_where(gesture => gesture.track == part.track) is some(gesture) {
      patterns[Int(part)] = :only(gesture)
    }
  }

  Row { patterns, symbols }
}

// Any vowel without voice is heard as breath.
fn vowel(needed: [Gesture], oral: Str, nasal: Str) -> Row { row(needed, ["h", oral, nasal, ""]) }
