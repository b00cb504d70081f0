import test_tabs { BrowserTab, css, open_tab }
import ../helpers { drag_clip, headline, label, nose, sounds }

with test_tabs

test "sliding the nose back takes the d away at once, and is one step to undo" {
  tab = open_tab("/")
  drag_clip(tab, "nose", 300.0, 345.0)
  expect sounds(tab) == "θ u n r e"
  tab.pointer_up()
  expect label(tab, nose) == "Nose open, 310 to 410 ms" and headline(tab) == "[θunre] → [θunre]"
  tab.click("Undo")
  expect label(tab, nose) == "Nose open, 265 to 365 ms" and tab.is_disabled("Undo")
  tab.click("Redo")
  tab.reload()
  expect label(tab, nose) == "Nose open, 310 to 410 ms"
}

test "a clip is stretched by either end, and is drawn where its times say" {
  tab = open_tab("/")
  drag_clip(tab, "nose", 361.0, 416.0)
  tab.pointer_up()
  drag_clip(tab, "nose", 269.0, 214.0)
  tab.pointer_up()
  expect label(tab, nose) == "Nose open, 210 to 420 ms"
  (lane, bar) = (tab.bounding_box(css(".lane.track-nose")), tab.bounding_box(css(nose)))
  expect (bar.x - lane.x - 0.3 * lane.width).abs() < 1.0
    and (bar.width - 0.3 * lane.width).abs() < 1.0
}

test "Escape abandons a drag" {
  tab = open_tab("/")
  drag_clip(tab, "nose", 300.0, 500.0)
  tab.press("escape")
  tab.pointer_up()
  expect label(tab, nose) == "Nose open, 265 to 365 ms" and tab.is_disabled("Undo")
}

test "undoing in the middle of a drag abandons it too" {
  tab = open_tab("/")
  tab.press_in(css(nose), "left")
  drag_clip(tab, "nose", 300.0, 500.0)
  tab.press("ctrl+z")
  tab.pointer_up()
  expect label(tab, nose) == "Nose open, 265 to 365 ms" and tab.is_enabled("Redo")
}

test "the arrow keys slide a clip, and stretch it with Shift, in one arrangement only" {
  tab = open_tab("/")
  tab.press_in(css(nose), "left")
  tab.press_in(css(nose), "shift+left")
  expect label(tab, nose) == "Nose open, 260 to 355 ms" and headline(tab) == "[θunre] → [θuũndre]"
}

test "a run of key presses is one step to undo, and to redo" {
  tab = open_tab("/")
  tab.press_in(css(nose), "right")
  tab.press_in(css(nose), "right")
  expect label(tab, nose) == "Nose open, 275 to 375 ms"
  tab.press("ctrl+z")
  expect label(tab, nose) == "Nose open, 265 to 365 ms"
  tab.press("ctrl+shift+z")
  expect label(tab, nose) == "Nose open, 275 to 375 ms"
}

test "the keys slide an older clip past its newer place, and leave that where it is" {
  tab = open_tab("/")
  tab.click("Older")
  for _ in 0..10 { tab.press_in(css(nose), "left") }
  expect label(tab, nose) == "Nose open, 260 to 360 ms"
  for _ in 0..10 { tab.press_in(css(nose), "right") }
  expect label(tab, nose) == "Nose open, 310 to 410 ms" and headline(tab) == "[θunre] → [θundre]"
}

const moves: List<Text> = ["left", "right", "shift+left", "shift+right"]

fn newer_times(tab: BrowserTab) -> Text { "{tab.value("Newer start")}-{tab.value("Newer end")}" }

test "a run of keys in Older moves the newer place only if the two began the same" {
  set_time_limit(120s)
  first = moves[each(0..4)]
  tab = open_tab("/")
  tab.click(css(nose))
  for second in moves {
    tab.click("Match previous for Newer")
    tab.click("Newer")
    tab.press_in(css(nose), first)
    newer = newer_times(tab)

    // The first of these brings the two places together.
    tab.click("Older")
    tab.press_in(css(nose), first)
    expect tab.is_disabled("Match previous for Newer")
    tab.press(second)
    expect newer_times(tab) == newer
  }

  // A run that begins with them together keeps them together.
  tab.click("Match previous for Newer")
  matched = newer_times(tab)
  for _ in 0..2 { tab.press_in(css(nose), first) }
  expect tab.is_disabled("Match previous for Newer") and newer_times(tab) != matched
}

test "a clip can't be moved partway through the blend" {
  tab = open_tab("/")
  tab.type("Blend", "40")
  tab.press_in(css(nose), "left")
  tab.press_in(css(nose), "left")
  expect label(tab, nose) == "Nose open, 292 to 392 ms" and tab.count(css(".toast")) == 1
}
