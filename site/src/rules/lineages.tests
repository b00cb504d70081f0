import ./helpers { slide_of }
import ./stages { follow_blend }
import ./standard_table { standard_rows }
import ./transcript { Threshold }
import ./word { Slide }

// Each lineage, as its symbol and its first and last steps.
fn traced(slides: [Slide], threshold: Threshold) -> List<Text> {
  find_lineages(follow_blend(slides, standard_rows, threshold)).map(it => {
    "{it.places[0].reading.text()} {it.first}-{it.first + it.places.size - 1}"
  })
}

test "a sound that's lost doesn't take over the region of its like, beyond a very brief sound" {
  slides = [
    slide_of(:tip_grooved, (80, 100), to: (100, 100)),
    slide_of(:lips_closed, (100, 110)),
    slide_of(:tip_grooved, (110, 200)),
  ]
  expect traced(slides, 10) == ["s 0-50", "p 0-100", "s 0-100"]
}

test "a sound that crosses the whole timeline is one lineage, however brief it is" {
  expect traced([slide_of(:lips_closed, (0, 10), to: (690, 700))], 10) == ["p 0-100"]
}

test "no sound is drawn twice" (slides: [Slide; 4], threshold: Threshold) {
  steps = follow_blend(slides, standard_rows, threshold)
  expect find_lineages(steps).sum(lineage => lineage.places.size)
    == steps.sum(sounds => sounds.count(sound => sound.reading is not :silence))
}
