import ./gestures { Gesture }
import ./helpers { held }
import ./standard_table { standard_rows }

fn heard(score: [Placed], threshold: Threshold = 30) -> Text {
  spell(transcribe(score, standard_rows, threshold))
}

const vowel: List<Placed> = [held(:low_central, 100, 290), held(:voiced, 100, 290)]

test "no gestures make no sound" { expect heard([]) == "" }

test "a stretch counts from exactly the threshold" {
  expect heard(vowel + [held(:lips_closed, 180, 209)]) == "a"
  expect heard(vowel + [held(:lips_closed, 180, 210)]) == "aba"
  expect heard(vowel + [held(:lips_closed, 180, 210)], threshold: 31) == "a"
}

test "brief stretches don't add up to a sound across a break" {
  expect heard(vowel + [held(:lips_closed, 160, 185), held(:lips_closed, 186, 211)]) == "a"
}

test "poses that share a symbol are one stretch" {
  expect heard(vowel + [held(:lips_closed, 160, 200), held(:tip_closed, 180, 200)]) == "aba"
}

test "an unknown stretch shows only if it lasts" {
  expect heard(vowel + [held(:tip_grooved, 160, 200), held(:nose_open, 160, 200)]) == "a?a"
  expect heard(vowel + [held(:tip_grooved, 160, 180), held(:nose_open, 160, 180)]) == "a"
}

test "an unknown sound takes no length mark" {
  nasal_trill = [held(:tip_trilled, 0, 300), held(:nose_open, 0, 300)]
  expect heard(nasal_trill + [held(:mid_front, 50, 300)]) == "?"
  expect spell(transcribe(nasal_trill, [], 30)) == "?"
}

test "long sounds and pauses are marked, right up to the ends of the timeline" {
  expect heard([held(:tip_grooved, 0, 199), held(:tip_grooved, 500, 700)]) == "s sː"
}

test "a sound's length counts an interruption inside it, but not a brief stretch at its edge" {
  long_vowel = [held(:low_central, 100, 300), held(:voiced, 100, 300)]
  expect heard(long_vowel + [held(:lips_closed, 190, 219)]) == "aː"
  expect heard(long_vowel + [held(:lips_closed, 100, 101)]) == "a"
  expect heard(long_vowel + [held(:lips_closed, 299, 300)]) == "a"
  expect heard(long_vowel + [held(:lips_closed, 270, 271)]) == "a"
  expect heard(long_vowel + [held(:lips_closed, 269, 270)]) == "aː"
}

// These are packed into a short time, so that most of them overlap.
type Early = Int where 0 <= it <= 120

test "the sounds match those found by listening to every millisecond" (
  clips: List<(Gesture, Early, Early)>,
  threshold: Threshold,
) {
  score = clips.map(((gesture, start, length)) => held(gesture, start, start + length))
  readings = List.filled_by(700, ms => reading_at(score, standard_rows, ms * 100))
  var expected = List<Stretch>(), run = 0
  for ms, reading in readings {
    run = if ms > 0 and readings[ms - 1] == reading { run + 1 } else { 1 }
    if run < threshold { continue }
    if expected.last()?.reading != reading {
      expected.push(Stretch { reading, start: (ms + 1 - run) * 100, end: 0 })
    }

    expected[expected.size - 1].end = (ms + 1) * 100
  }

  expect transcribe(score, standard_rows, threshold) == expected
}
