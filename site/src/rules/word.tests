const middle = Span { start: 200, end: 300 }

test "a span goes as far as it's moved, and stops at the ends of the timeline" {
  expect middle.moved(:whole, -45) == Span { start: 155, end: 255 }
  expect middle.moved(:whole, -999) == Span { start: 0, end: 100 }
  expect middle.moved(:whole, 999) == Span { start: 600, end: 700 }
}

test "an end can't pass the other end" {
  expect middle.moved(:start, 999) == Span { start: 300, end: 300 }
  expect middle.moved(:end, -999) == Span { start: 200, end: 200 }
}

test "a blend isn't rounded to milliseconds" {
  clip = Clip { gesture: :voiced, older: middle, newer: Span { start: 155, end: 301 } }
  expect clip.placed(33) == Placed { gesture: :voiced, start: 18_515, end: 30_033 }
}

test "a steady clip that's moved in the older arrangement takes the newer along" {
  (steady, later) = (Clip.steady(:voiced, middle), Span { start: 210, end: 310 })
  expect steady.moved(:older, :whole, 10) == Clip.steady(:voiced, later)
  expect steady.moved(:newer, :whole, 10) == Clip { ..steady, newer: later }
  expect Clip { ..steady, newer: later }.moved(:older, :whole, -10).newer == later
}
