const middle = Span { start: 200, end: 300 }

test "a span goes as far as it's moved, and stops at the ends of the timeline" {
  expect middle.moved(:whole, -45) == Span { start: 155, end: 255 }
  expect middle.moved(:whole, -999) == Span { start: 0, end: 100 }
  expect middle.moved(:whole, 999) == Span { start: 600, end: 700 }
}

test "an end can't pass the other end" {
  expect middle.moved(:start, 999) == Span { start: 300, end: 300 }
  expect middle.moved(:end, -999) == Span { start: 200, end: 200 }
}

test "a blend isn't rounded to milliseconds" {
  slide = Slide { gesture: :voiced, older: middle, newer: Span { start: 155, end: 301 } }
  expect slide.placed(33) == Placed { gesture: :voiced, start: 18_515, end: 30_033 }
}

fn voice(spans: [Span]) -> Clip { Clip { gesture: :voiced, spans } }

const later = Span { start: 210, end: 310 }

test "a steady clip that's moved in the older arrangement takes the newer along" {
  steady = voice([middle, middle])
  expect steady.moved(0, :whole, 10) == voice([later, later])
  expect steady.moved(1, :whole, 10) == voice([middle, later])
  expect voice([middle, later]).moved(0, :whole, -10).spans[1] == later
}

test "a move stops before the first arrangement that differs, though one beyond it is the same" {
  short = Span { start: 200, end: 250 }
  expect voice([middle, middle, middle, short, middle]).moved(1, :whole, 10)
    == voice([middle, later, later, short, middle])
}

test "a move doesn't pick up an arrangement that it has passed through" {
  expect voice([middle, middle, middle]).moved(0, :whole, 10, last: 1)
    == voice([later, later, middle])
}
