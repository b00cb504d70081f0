import ./helpers { held }
import ./standard_table { standard_rows }

test "a closure is hidden once less than the threshold of it is in the clear" {
  tip = held(:tip_closed, 100, 200)
  expect find_hidden([tip, held(:lips_closed, 130, 300)], standard_rows, 30) == [false, false]
  expect find_hidden([tip, held(:lips_closed, 129, 300)], standard_rows, 30) == [true, false]
}

test "a tighter gesture hides a looser one, but vowels blend" {
  expect find_hidden([held(:tip_grooved, 0, 90), held(:tip_closed, 0, 90)], standard_rows, 30)
    == [true, false]
  expect find_hidden([held(:low_central, 0, 90), held(:high_front, 0, 90)], standard_rows, 30)
    == [false, false]
}

test "a gesture that's merely brief isn't hidden" {
  expect find_hidden([held(:tip_closed, 100, 129)], standard_rows, 30) == [false]
}

test "an unheard gesture is hidden by the briefest cover, but not by one that only touches it" {
  halved: List<Placed> = [held(:tip_grooved, 100, 150), held(:voiced, 125, 150)]
  for (over, is_hidden) in [
    (held(:tip_closed, 0, 100), false),
    (held(:tip_closed, 150, 200), false),
    (held(:tip_lateral, 100, 150), false),
    (Placed { gesture: :tip_closed, start: 0, end: 10001 }, true),
    (Placed { gesture: :lips_closed, start: 14999, end: 20000 }, true),
  ] {
    expect find_hidden(halved + [over], standard_rows, 30)[0] == is_hidden
  }
}

test "a vowel is covered by a row that ignores it, but not by another vowel or an empty table" {
  halved: List<Placed> = [held(:low_central, 100, 150), held(:voiced, 125, 150)]
  expect find_hidden(halved + [held(:lips_closed, 0, 110)], standard_rows, 30)[0]
  expect not find_hidden(halved + [held(:high_front, 0, 110)], standard_rows, 30)[0]
  expect not find_hidden(halved + [held(:lips_closed, 0, 110)], [], 30)[0]
}

test "a gesture that's heard between two interruptions of a sound isn't hidden" {
  score = [
    held(:low_central, 105, 145),  // From 120 to 130 ms, nothing but this keeps the a going.
    held(:low_central, 0, 120),
    held(:low_central, 130, 400),
    held(:voiced, 0, 400),
    held(:lips_closed, 100, 120),
    held(:lips_closed, 130, 150),
  ]
  expect not find_hidden(score, standard_rows, 30)[0]
}

test "a gesture that's only in the clear during an interruption is hidden" {
  closure: List<Placed> = [held(:lips_closed, 0, 100), held(:lips_closed, 120, 200)]
  expect find_hidden([held(:tip_closed, 50, 150)] + closure, standard_rows, 30)
    == [true, false, false]
}
