import ./examples { examples }
import ./gestures { Gesture }
import ./helpers { slide_of }
import ./stages { find_stages, follow_blend }
import ./standard_table { standard_rows }
import ./word { Span }

// Each stage, as the percentage where it begins, its spelling and its events.
fn story(slides: [Slide], threshold: Threshold = 30) -> List<Text> {
  find_stages(follow_blend(slides, standard_rows, threshold)).map(stage => {
    told = events_at(slides, stage.first, standard_rows, threshold).map(it => {
      ", {it.symbol else "pause"} {it.kind.name}{it.into.map(heir => " {heir}") else ""}"
    })

    "{stage.first} {stage.spelling}{told.join("")}"
  })
}

fn example_slides(title: Str) -> List<Slide> {
  examples.filter(word => word.title == title)[0].slides(0)
}

fn example(title: Str) -> List<Text> { story(example_slides(title)) }

// Each gesture that's ever hidden, with the first step at which it is, and for how many.
fn hidden_steps(slides: [Slide], threshold: Threshold = 30) -> List<Text> {
  marks = List.filled_by(101, percent => Snapshot(slides, percent, standard_rows, threshold).hidden)
  var found = List<Text>()
  for at, slide in slides {
    first = marks.find_where(hidden => hidden[at]) else continue
    found.push("{slide.gesture.name} from {first}, for {marks.count(hidden => hidden[at])}")
  }

  found
}

// Each percentage here was worked out by hand, from where a stretch crosses 30 ms.
test "sounds appear" {
  expect example("thunder") == ["0 θunre", "67 θundre, d appears"]
  expect example("empty") == ["0 emti", "60 empti, p appears"]
  expect example("film") == ["0 film", "50 filəm, ə appears"]
}

test "sounds become hidden" {
  expect example("impar") == ["0 inpar", "28 inmpar, m appears", "73 impar, n hidden"]
  expect example("otto") == ["0 okto", "73 otːo, k hidden, t lengthens"]
  expect hidden_steps(example_slides("impar")) == ["tip_closed from 73, for 28"]
  expect hidden_steps(example_slides("otto")) == ["back_closed from 73, for 28"]
}

test "a closure that the voice cuts into two brief halves is lost, and isn't hidden" {
  var vida = example_slides("vida")
  expect story(vida, threshold: 60) == ["0 vita", "41 via, t lost", "60 vida, d appears"]
  expect hidden_steps(vida, threshold: 60) == []

  vida[1].newer = Span { start: 390, end: 440 }
  vida[4].newer.end = 415
  expect story(vida) == ["0 vita", "94 via, t lost"]
  expect hidden_steps(vida) == []
}

test "an unheard closure that's only partly covered is hidden, but the open nose isn't" {
  impar = example_slides("impar")
  expect story(impar, threshold: 100) == ["0 inpa", "10 ipa, n hidden", "91 impa, m appears"]
  expect hidden_steps(impar, threshold: 100) == ["tip_closed from 10, for 91"]
}

test "a sound whose unheard closure isn't covered merges into the neighbor that keeps its nose" {
  var bon = example_slides("bon")
  bon[4].newer = Span { start: 250, end: 440 }
  expect story(bon).has("39 boõ, n merges õ")
  expect not Snapshot(bon, 39, standard_rows, 30).hidden.has(true)
}

test "sounds merge" {
  expect example("bon")
    == ["0 bon", "12 boõn, õ appears", "63 boõ, n merges õ", "71 bõ, o merges õ"]
  expect example("oro")
    == ["0 auro", "16 aouro, o appears", "67 aoro, u merges o", "71 oro, a merges o"]
  expect example("vida") == ["0 vita", "30 vidta, d appears", "71 vida, t merges d"]
}

test "a closure that shrinks away is lost, and one that grows splits its vowel" {
  vowel: List<Slide> = [
    slide_of(:low_central, (100, 290)),
    slide_of(:voiced, (100, 290)),
  ]
  expect story(vowel + [slide_of(:lips_closed, (170, 230), to: (200, 200))])
    == ["0 aba", "51 a, b lost, a merges a"]
  expect story(vowel + [slide_of(:lips_closed, (200, 200), to: (170, 230))])
    == ["0 a", "50 aba, b appears, a splits"]
}

test "a very brief sound keeps its two neighbors apart, though they have one symbol" {
  rest: List<Slide> = [
    slide_of(:lips_closed, (100, 110)),
    slide_of(:tip_grooved, (110, 200)),
  ]
  expect story(rest + [slide_of(:tip_grooved, (80, 100), to: (100, 100))], threshold: 10)
    == ["0 sps", "51 ps, s lost"]
  expect story(rest + [slide_of(:tip_grooved, (100, 100), to: (80, 100))], threshold: 10)
    == ["0 ps", "50 sps, s appears"]

  // At 81%, the s before the p gets too brief just as the one after it begins to count.
  crossing = [
    slide_of(:lips_closed, (18, 64), to: (14, 16)),
    slide_of(:tip_grooved, (0, 0), to: (6, 44)),
  ]
  expect story(crossing, threshold: 10)
    == ["0 p", "27 sp, s appears", "81 ps, s lost, s appears", "82 s, p lost"]
}

test "a very brief sound is followed, though it crosses the whole timeline" {
  slides = [slide_of(:lips_closed, (0, 10), to: (690, 700))]
  for percent in 0..=100 { expect events_at(slides, percent, standard_rows, 10) == [] }
}

test "the briefest sounds aren't mistaken for each other on a long slide" (threshold: Threshold) {
  from = min(600, 700 - 3 * threshold)
  slides = [
    slide_of(:lips_closed, (from, from + threshold), to: (0, threshold - 1)),
    slide_of(
      :tip_grooved,
      (from + threshold, from + 2 * threshold),
      to: (threshold, 2 * threshold),
    ),
    slide_of(
      :lips_closed,
      (from + 2 * threshold, from + 3 * threshold),
      to: (2 * threshold, 3 * threshold),
    ),
  ]
  expect story(slides, threshold: threshold) == ["0 psp", "1 sp, p lost"]
}

test "a pause counts inside a word, but not at its edge" {
  slides = [
    slide_of(:tip_grooved, (100, 200), to: (0, 100)),
    slide_of(:lips_closed, (200, 400), to: (200, 300)),
  ]
  expect story(slides) == ["0 spː", "1 sp, p shortens", "30 s p, pause appears"]
}

test "two pauses merge once the sound between them is lost" {
  ends: List<Slide> = [
    slide_of(:tip_grooved, (0, 100)),
    slide_of(:tip_grooved, (400, 500)),
  ]
  expect story(ends + [slide_of(:lips_closed, (220, 280), to: (250, 250))])
    == ["0 s p s", "51 s s, p lost, pause merges"]
}

test "a sound that's lost just as its like appears elsewhere begins a stage" {
  slides = [
    slide_of(:tip_grooved, (100, 160), to: (100, 100)),
    slide_of(:tip_grooved, (400, 400), to: (400, 459)),
  ]
  expect story(slides) == ["0 s", "51 s, s lost, s appears"]
}

test "a sound doesn't merge into one that's on the far side of another" {
  held: List<Slide> = [
    slide_of(:low_central, (100, 500)),
    slide_of(:voiced, (100, 500)),
    slide_of(:lips_closed, (260, 340)),
  ]

  // These are one change and its mirror image. One clip makes both a's, and a b stays between them.
  expect story(held + [slide_of(:lips_closed, (420, 500), to: (340, 500))])
    == ["0 abab", "63 abː, b lengthens, a lost, b merges b"]
  expect story(held + [slide_of(:lips_closed, (100, 180), to: (100, 260))])
    == ["0 baba", "63 bːa, b lengthens, a lost, b merges b"]
}

test "a lone sound doesn't merge into itself when another piece of its clip takes over" {
  // A brief p slides through the s. At 85%, the piece before it counts, and the piece after stops.
  slides = [
    slide_of(:lips_closed, (0, 1), to: (37, 40)),
    slide_of(:lips_closed, (0, 32), to: (0, 18)),
    slide_of(:tip_grooved, (0, 45)),
  ]
  expect story(slides, threshold: 11) == ["0 ps", "85 ps, s lost, s appears"]
}

test "every stage after the first lists some event" (slides: [Slide; 4], threshold: Threshold) {
  stages = find_stages(follow_blend(slides, standard_rows, threshold))
  for stage in stages[1..] {
    expect not events_at(slides, stage.first, standard_rows, threshold).is_empty()
  }
}

// These are packed into a short time and onto few gestures, so that brief sounds crowd together.
type Crowded = Int where 0 <= it <= 80
type Common = Int where 0 <= it <= 2
type Low = Int where 10 <= it <= 24

test "only a sound that's there twice has split, or can merge into itself" (
  drawn: [(Common, Crowded, Crowded, Crowded, Crowded); 5],
  has_background: Bool,
  threshold: Low,
) {
  var slides = drawn.map(((kind, a, b, c, d)) => {
    gesture = [Gesture.lips_closed, :tip_grooved, :voiced][kind]
    slide_of(gesture, (min(a, b), max(a, b)), to: (min(c, d), max(c, d)))
  })

  // A sound that's held throughout gives the closures something to cut in two.
  if has_background { slides.push(slide_of(:tip_grooved, (0, 90))) }
  steps = follow_blend(slides, standard_rows, threshold)
  for stage in find_stages(steps)[1..] {
    (earlier, later) = (spoken(steps[stage.first - 1]), spoken(steps[stage.first]))
    for event in events_at(slides, stage.first, standard_rows, threshold) {
      symbol = event.symbol else " "
      if event.kind == :splits { expect later.count(it => it.reading.text() == symbol) > 1 }
      if event.into == symbol { expect earlier.count(it => it.reading.text() == symbol) > 1 }
    }
  }
}
