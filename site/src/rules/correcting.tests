import ./gestures { Gesture }
import ./helpers { clip_of, word_of }
import ./standard_table { standard_rows }
import ./transcript { spell }
import ./typing { SymbolRefusal }
import ./word { Clip, Ms, Percent, Span }

fn notebook_of(clips: List<Clip>, rows: List<Row> = standard_rows) -> Notebook {
  Notebook { words: [word_of(clips)], open: 0, rows, threshold: 30 }
}

fn steps_of(notebook: Notebook) -> List<List<Stretch>> {
  join_steps(follow_chain(notebook.words[notebook.open], notebook.rows, 30))
}

fn corrected(notebook: Notebook, step: Size, time: Ms, typed: Str) -> Notebook {
  sound = sound_at(steps_of(notebook)[step], time * 100) else panic("there's no sound there")
  correct(notebook, step, sound, typed)
}

fn spelled(notebook: Notebook, step: Size = 0) -> Text { spell(steps_of(notebook)[step]) }

// Every vowel without voice is an h, from a cell of its own.
test "a sound is corrected in each of its cells, and a like sound from another cell is left" {
  notebook = notebook_of([
    clip_of(:high_front, (100, 160)),
    clip_of(:low_central, (160, 170)),
    clip_of(:mid_front, (170, 220)),
    clip_of(:tip_closed, (220, 300)),
    clip_of(:low_back, (300, 400)),
  ])
  expect spelled(notebook) == "hth"
  after = corrected(notebook, 0, 110, "ɦ")
  expect spelled(after) == "ɦth"
  expect after.rows.count(row => row.symbol(:voiceless) == "ɦ") == 3
}

test "a sound is corrected at the steps where it's read from another cell" {
  notebook = notebook_of([
    clip_of(:high_front, (100, 200), to: (100, 100)),
    clip_of(:low_central, (200, 200), to: (100, 200)),
  ])
  for sounds in steps_of(corrected(notebook, each(0, 50, 100), 150, "ɦ")) {
    expect spell(sounds) == "ɦ"
  }
}

test "a brief interruption keeps its own symbol" {
  notebook = notebook_of([
    clip_of(:tip_grooved, (100, 250)),
    clip_of(:lips_closed, (160, 180)),
    clip_of(:lips_closed, (250, 350)),
  ])
  expect spelled(corrected(notebook, 0, 170, "s̺")) == "s̺p"
}

test "a sound that's given its neighbor's symbol joins it" {
  expect spelled(corrected(Notebook(), 100, 388, "n"), step: 100) == "θunre"
}

test "a sound that no row fits gets one, and the other unknown sounds stay unknown" {
  clips: List<Clip> = [clip_of(:lips_closed, (100, 300)), clip_of(:voiced, (200, 400))]
  after = corrected(notebook_of(clips, rows: []), 0, 250, "b")
  expect spelled(after) == "?b?" and after.rows.size == 1
}

test "a symbol is trimmed, and a letter with its accents is one of its eight characters" {
  for (typed, symbol) in [("\u{a0} ɔ̃\t", "ɔ̃"), ("ɔ̃".repeat(8), "ɔ̃".repeat(8))] {
    expect spelled(corrected(Notebook(), 0, 200, typed)) == "θ{symbol}nre"
  }

  expect corrected(Notebook(), 0, 200, "ɔ̃".repeat(9)) fails SymbolRefusal.too_long
  for blank in ["", " ", "\u{3000}", "\u{200b}"] {
    expect corrected(Notebook(), 0, 200, blank) fails SymbolRefusal.blank
  }
}

test "silence and a brief stretch between two sounds are no sound" {
  sounds = steps_of(Notebook())[100]
  expect [59, 60, 264, 265, 289, 290, 629, 630, 700]
      .map(ms => sound_at(sounds, ms * 100).map(sound => Text(sound.reading.text())) else "-")
      .join("")
    == "-θu--ne--"
}

type RowCount = Int where 0 <= it <= 29

test "any sound shows what was typed, and those with other symbols keep theirs" (
  drawn: [(Gesture, Span, Span); 5],
  step: Percent,
  kept_rows: RowCount,
) {
  clips = drawn.map(((gesture, older, newer)) => Clip { gesture, spans: [older, newer] })
  notebook = notebook_of(clips, rows: standard_rows[..kept_rows])
  before = steps_of(notebook)[step]
  for chosen in before.filter(sound => sound.reading is not :silence) {
    after = steps_of(correct(notebook, step, chosen, "h"))[step]
    expect after.any(
      it => it.reading == :symbol("h") and it.start <= chosen.start and chosen.end <= it.end
    )
    for other in before.filter(it => it.reading != chosen.reading and it.reading is not :silence) {
      expect sound_at(after, other.start)?.reading.text() == other.reading.text()
    }
  }
}
