import ./gestures { Gesture }
import ./stages { follow_blend }
import ./standard_table { standard_rows }
import ./transcript { Threshold }
import ./word { Slide, Span }

// Each lineage, as its symbol and its first and last steps.
fn traced(clips: [Slide], threshold: Threshold) -> List<Text> {
  find_lineages(follow_blend(clips, standard_rows, threshold)).map(it => {
    "{it.places[0].reading.text()} {it.first}-{it.first + it.places.size - 1}"
  })
}

fn steady(gesture: Gesture, span: Span) -> Slide { Slide { gesture, older: span, newer: span } }

test "a sound that's lost doesn't take over the region of its like, beyond a very brief sound" {
  clips = [
    Slide {
      gesture: Gesture.tip_grooved,
      older: Span { start: 80, end: 100 },
      newer: Span { start: 100, end: 100 },
    },
    steady(:lips_closed, Span { start: 100, end: 110 }),
    steady(:tip_grooved, Span { start: 110, end: 200 }),
  ]
  expect traced(clips, 10) == ["s 0-50", "p 0-100", "s 0-100"]
}

test "a sound that crosses the whole timeline is one lineage, however brief it is" {
  (older, newer) = (Span { start: 0, end: 10 }, Span { start: 690, end: 700 })
  expect traced([Slide { gesture: :lips_closed, older, newer }], 10) == ["p 0-100"]
}

test "no sound is drawn twice" (clips: [Slide; 4], threshold: Threshold) {
  steps = follow_blend(clips, standard_rows, threshold)
  expect find_lineages(steps).sum(lineage => lineage.places.size)
    == steps.sum(sounds => sounds.count(sound => sound.reading is not :silence))
}
