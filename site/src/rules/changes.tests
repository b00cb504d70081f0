import ./examples { examples }
import ./gestures { Gesture }
import ./stages { find_stages, follow_blend }
import ./standard_table { standard_rows }
import ./transcript { spell }
import ./word { Ms, Span }

// Each stage, as the percentage where it begins, its spelling and its changes.
fn story(clips: [Clip]) -> List<Text> {
  find_stages(follow_blend(clips, standard_rows, 30).map(sounds => spell(sounds))).map(stage => {
    told = changes_at(clips, stage.first, standard_rows, 30).map(it => {
      ", {it.symbol else "pause"} {it.kind.name}{it.into.map(heir => " {heir}") else ""}"
    })

    "{stage.first} {stage.spelling}{told.join("")}"
  })
}

fn example(title: Str) -> List<Text> {
  story(examples.filter(word => word.title == title)[0].clips)
}

fn moving(gesture: Gesture, older: (Ms, Ms), newer: (Ms, Ms)) -> Clip {
  Clip {
    gesture,
    older: Span { start: older.0, end: older.1 },
    newer: Span { start: newer.0, end: newer.1 },
  }
}

// Each percentage here was worked out by hand, from where a stretch crosses 30 ms.
test "sounds appear" {
  expect example("thunder") == ["0 θunre", "67 θundre, d appears"]
  expect example("empty") == ["0 emti", "60 empti, p appears"]
  expect example("film") == ["0 film", "50 filəm, ə appears"]
}

test "sounds become hidden" {
  expect example("impar") == ["0 inpar", "28 inmpar, m appears", "73 impar, n hidden"]
  expect example("otto") == ["0 okto", "73 otːo, k hidden, t lengthens"]
}

test "sounds merge" {
  expect example("bon")
    == ["0 bon", "12 boõn, õ appears", "63 boõ, n merges õ", "71 bõ, o merges õ"]
  expect example("oro")
    == ["0 auro", "16 aouro, o appears", "67 aoro, u merges o", "71 oro, a merges o"]
  expect example("vida") == ["0 vita", "30 vidta, d appears", "71 vida, t merges d"]
}

test "a closure that shrinks away is lost, and one that grows splits its vowel" {
  vowel: List<Clip> = [
    moving(:low_central, (100, 290), (100, 290)),
    moving(:voiced, (100, 290), (100, 290)),
  ]
  expect story(vowel + [moving(:lips_closed, (170, 230), (200, 200))])
    == ["0 aba", "51 a, b lost, a merges a"]
  expect story(vowel + [moving(:lips_closed, (200, 200), (170, 230))])
    == ["0 a", "50 aba, b appears, a splits"]
}

test "a pause counts inside a word, but not at its edge" {
  clips = [moving(:tip_grooved, (100, 200), (0, 100)), moving(:lips_closed, (200, 400), (200, 300))]
  expect story(clips) == ["0 spː", "1 sp, p shortens", "30 s p, pause appears"]
}

test "every stage after the first says what changed" (clips: [Clip; 4], threshold: Threshold) {
  stages = find_stages(follow_blend(clips, standard_rows, threshold).map(sounds => spell(sounds)))
  for stage in stages[1..] {
    expect not changes_at(clips, stage.first, standard_rows, threshold).is_empty()
  }
}
