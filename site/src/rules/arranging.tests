import ./examples { examples }

const thunder = examples[0]
const cambra = examples[8]

fn nose_times(word: Word) -> Text {
  word.clips[6].spans.map(it => "{it.start}-{it.end}").join(" ")
}

test "an arrangement that's added at another is its copy, and comes just after it" {
  for (step, order, times) in [
    (0, "Latin, New, Early Romance, Catalan", "220-320 220-320 220-340 220-290"),
    (100, "Latin, Early Romance, New, Catalan", "220-320 220-340 220-340 220-290"),
    (200, "Latin, Early Romance, Catalan, New", "220-320 220-340 220-290 220-290"),
  ] {
    added = add_arrangement(cambra, step, "New")
    expect added.arrangements.join(", ") == order and nose_times(added) == times
  }
}

test "one that's added partway is rounded to whole milliseconds, with halves going up" {
  expect nose_times(add_arrangement(thunder, 70, "New")) == "310-410 279-379 265-365"
  expect nose_times(add_arrangement(thunder, 68, "New")) == "310-410 279-379 265-365"
  expect nose_times(add_arrangement(cambra, 199, "New")) == "220-320 220-340 220-291 220-290"
}

test "a name is trimmed, and is measured and compared as it's read" {
  expect rename_arrangement(thunder, 0, "\u{a0} Old English\t").arrangements[0] == "Old English"
  expect rename_arrangement(thunder, 0, " Older ") == thunder
  expect rename_arrangement(thunder, 0, "newer").arrangements == ["newer", "Newer"]
  expect rename_arrangement(thunder, 0, "ə̃".repeat(20)) succeeds
  expect rename_arrangement(thunder, 0, "ə̃".repeat(21)) fails Refusal.too_long
  expect rename_arrangement(thunder, 0, "\u{3000} ") fails Refusal.blank
  expect add_arrangement(
    rename_arrangement(thunder, 0, "\u{e9}"),
    0,
    "e\u{301}",
  ) fails Refusal.taken
}

test "any arrangement can be deleted, until there are two" {
  expect [0, 1, 2].map(at => nose_times(delete_arrangement(cambra, at)))
    == ["220-340 220-290", "220-320 220-290", "220-320 220-340"]
  expect delete_arrangement(thunder, 0) fails Refusal.too_few
}
