import ./chain { follow_chain, join_steps }
import ./examples { examples }
import ./helpers { clip_of, word_of }
import ./standard_table { standard_rows }

const thunder = examples[0]
const cambra = examples[8]

fn nose_times(word: Word) -> Text {
  word.clips[6].spans.map(it => "{it.start}-{it.end}").join(" ")
}

fn added_at(word: Word, step: Size) -> Word {
  add_arrangement(word, step, "New", standard_rows, 30)
}

test "an arrangement that's added at another is its copy, and comes just after it" {
  for (step, order, times) in [
    (0, "Latin, New, Early Romance, Catalan", "220-320 220-320 220-340 220-290"),
    (100, "Latin, Early Romance, New, Catalan", "220-320 220-340 220-340 220-290"),
    (200, "Latin, Early Romance, Catalan, New", "220-320 220-340 220-290 220-290"),
  ] {
    added = added_at(cambra, step)
    expect added.arrangements.join(", ") == order and nose_times(added) == times
  }
}

test "one that's added partway is rounded to whole milliseconds, with halves going up" {
  expect nose_times(added_at(thunder, 70)) == "310-410 279-379 265-365"
  expect nose_times(added_at(thunder, 68)) == "310-410 279-379 265-365"
  expect nose_times(added_at(cambra, 199)) == "220-320 220-340 220-291 220-290"
}

// The first clip's times in an arrangement that's added at this step.
fn added_times(clips: List<Clip>, step: Size) -> Text {
  span = added_at(word_of(clips), step).clips[0].spans[1]
  "{span.start}-{span.end}"
}

test "of two steps that are as near and keep the spelling, the later is taken" {
  // It's too brief until 100%, but from 50% each even step is rounded to 30 ms.
  lips = clip_of(:lips_closed, (100, 129), to: (250, 280))
  expect [59, 60, 61].map(step => added_times([lips], step)) == ["189-218", "192-221", "192-221"]
}

test "a far step of the same stage is taken, and not a near one of the next" {
  // From 50% it's rounded to 30 ms. The tip's times tell the steps apart.
  clips: List<Clip> = [
    clip_of(:tip_closed, (400, 500), to: (500, 600)),
    clip_of(:lips_closed, (100, 129), to: (100, 130)),
  ]
  expect [49, 50, 99].map(step => added_times(clips, step)) == ["449-549", "449-549", "449-549"]
}

test "if no step of the stage keeps its spelling, the chosen one is rounded" {
  // The stage [t] runs from 60% to 99%, and all through it the lips are rounded up to a [p].
  clips: List<Clip> = [
    clip_of(:tip_closed, (400, 400), to: (400, 450)),
    clip_of(:lips_closed, (100, 129), to: (100, 130)),
  ]
  expect [60, 80, 99].map(step => added_times(clips, step)) == ["400-430", "400-440", "400-450"]
}

test "every step of every example is added with its own spelling" {
  set_time_limit(120s)
  word = examples[each(0..examples.size)]
  for step, sounds in join_steps(follow_chain(word, standard_rows, 30)) {
    added = blend(added_at(word, step).slides(step / 100), 100)
    expect spell(transcribe(added, standard_rows, 30)) == spell(sounds)
  }
}

test "a name is trimmed, and is measured and compared as it's read" {
  expect rename_arrangement(thunder, 0, "\u{a0} Old English\t").arrangements[0] == "Old English"
  expect rename_arrangement(thunder, 0, " Older ") == thunder
  expect rename_arrangement(thunder, 0, "newer").arrangements == ["newer", "Newer"]
  expect rename_arrangement(thunder, 0, "ə̃".repeat(20)) succeeds
  expect rename_arrangement(thunder, 0, "ə̃".repeat(21)) fails ArrangementRefusal.too_long
  expect rename_arrangement(thunder, 0, "\u{3000} ") fails ArrangementRefusal.blank
  expect add_arrangement(
    rename_arrangement(thunder, 0, "\u{e9}"),
    0,
    "e\u{301}",
    standard_rows,
    30,
  ) fails ArrangementRefusal.taken
}

test "any arrangement can be deleted, until there are two" {
  expect [0, 1, 2].map(at => nose_times(delete_arrangement(cambra, at)))
    == ["220-340 220-290", "220-320 220-290", "220-320 220-340"]
  expect delete_arrangement(thunder, 0) fails ArrangementRefusal.too_few
}
