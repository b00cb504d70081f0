// How the whole page corrects a sound's symbol.
import test_tabs { css, open_tab, wait }
import ./helpers {
  drag_clip, enter, headline, history, is_correcting, lengths, move_nose, nose, open_at,
  open_correction, open_touch_screen, refusal, sounds, stages, times, whereabouts,
}

with test_tabs

const button = "Correct the symbol"

test "a corrected vowel reads as it was typed everywhere, and is one edit that's saved" {
  tab = open_at("bon", "Newer")
  open_correction(tab, "õ")
  expect tab.value("Symbol") == "õ" and tab.is_focused("Symbol")
  enter(tab, "Symbol", " ɔ̃ ")
  expect sounds(tab) == "b ɔ̃" and lengths(tab) == "100 190" and not is_correcting(tab)
  expect headline(tab) == "[bon] → [bɔ̃]" and tab.texts(css(".map b")) == ["b", "o", "n", "ɔ̃"]
  expect stages(tab) == ["[bon] 0–11%", "[boɔ̃n] 12–62%", "[boɔ̃] 63–70%", "[bɔ̃] 71–100%"]
  expect history(tab).join(" ").contains("12–62% [ɔ̃] appears")
  tab.click("Undo")
  expect headline(tab) == "[bon] → [bõ]" and tab.is_disabled("Undo")
  tab.click("Redo")
  tab.reload()
  expect headline(tab) == "[bon] → [bɔ̃]"
}

test "a long sound is corrected by the keyboard alone, and still gets its length mark" {
  tab = open_at("otto", "Newer")
  tab.type("Playhead", "400")
  tab.press_in(button, "enter")
  expect tab.value("Symbol") == "t" and tab.is_focused("Symbol")

  // The old symbol is selected, so the first key replaces it.
  tab.press("d")
  expect tab.value("Symbol") == "d"
  enter(tab, "Symbol", "t̪")
  expect headline(tab) == "[okt̪o] → [ot̪ːo]" and stages(tab).last() == "[ot̪ːo] 73–100%"
  expect tab.is_focused(button) and not is_correcting(tab)
}

test "a sound is corrected partway through a blend, and nothing moves" {
  tab = open_tab("/")
  tab.click(css(nose))
  tab.type("Blend", "80")
  open_correction(tab, "d")
  enter(tab, "Symbol", "d̪")
  expect whereabouts(tab) == "Older → Newer 80%" and times(tab) == "310–410 265–365"
  expect stages(tab) == ["[θunre] 0–66%", "[θund̪re] 67–100%"]
}

test "a sound is corrected in a later change" {
  tab = open_at("cambra", "Catalan")
  tab.type("Blend", "170")
  open_correction(tab, "b")
  enter(tab, "Symbol", "β")
  expect headline(tab) == "[kamera] → [kamra] → [kamβra]" and tab.value("Blend") == "170"
}

test "the field says that a correction reaches every word, as it does" {
  tab = open_at("cambra", "Latin")
  open_correction(tab, "k")
  expect tab.has_text(css("#correction"), "A correction changes the table for every word.")
  enter(tab, "Symbol", "c")
  tab.click("otto")
  expect headline(tab) == "[octo] → [otːo]"
}

test "an unknown sound starts empty, and another unknown sound stays unknown" {
  tab = open_tab("/")
  move_nose(tab, 560, 690)
  expect headline(tab) == "[θunre] → [θudreẽ?]"
  open_correction(tab, "?")
  expect tab.value("Symbol") == ""
  enter(tab, "Symbol", "h̃")
  expect headline(tab) == "[θunre] → [θudreẽh̃]" and stages(tab).has("[θudn?re] 11–21%")
}

test "a blank and nine letters are refused with a reason, and Escape cancels" {
  tab = open_at("film", "Older")
  open_correction(tab, "l")
  for (typed, reason) in [
    (" ", "A symbol can’t be blank."),
    ("abcdefghi", "A symbol can have at most 8 characters."),
  ] {
    enter(tab, "Symbol", typed)
    expect tab.texts(css(".refusal")) == [reason]
  }

  tab.type("Symbol", "ɫ")
  expect refusal(tab) == ""
  tab.press("escape")
  expect sounds(tab) == "f i l m" and tab.is_disabled("Undo") and not is_correcting(tab)
}

test "silence offers nothing, and nor does a brief stretch between two sounds" {
  tab = open_at("film", "Older")
  expect tab.is_visible(button)
  for (word, ms) in [("film", 690), ("impar", 165)] {
    tab.click(word)
    strip = css(".strip")
    tab.point_at(strip, tab.bounding_box(strip).width * F64(ms) / 700.0, 30.0)
    tab.double_click(strip)
    expect not tab.is_visible(button) and not is_correcting(tab)
  }
}

test "opening the field pauses the change, so that its sound stays" {
  tab = open_tab("/")
  tab.click("Play the change")
  wait(1s)
  tab.click(button)
  wait(4s)
  expect tab.value("Symbol") == "n" and not tab.is_visible("Pause")
  enter(tab, "Symbol", "N")
  expect headline(tab) == "[θuNre] → [θuNdre]"
}

test "a press outside the field cancels it, and another sound's field starts afresh" {
  tab = open_tab("/")
  open_correction(tab, "θ")
  tab.type("Symbol", "þ")
  open_correction(tab, "e")
  expect tab.value("Symbol") == "e"
  tab.type("Symbol", "ɛ")
  tab.click(css(".headline"))
  expect sounds(tab) == "θ u n d r e" and tab.is_disabled("Undo") and not is_correcting(tab)
}

test "the field closes for good when the keyboard goes to another step" {
  tab = open_tab("/")
  open_correction(tab, "θ")
  for key in ["left", "right"] {
    tab.press_in("Blend", key)
    expect not is_correcting(tab)
  }
}

test "on a phone the button brings the sound into view, and the field can be worked by touch" {
  tab = open_touch_screen(size: (320, 480))
  for (typed, answer, expected) in [("x", "Cancel", "d"), ("ɖ", "Accept", "ɖ")] {
    tab.tap(button)
    (field, sound) = (tab.bounding_box("Symbol"), tab.bounding_box(css(".sound.correcting")))
    expect 0.0 <= sound.y <= field.y and field.y + field.height <= sound.y + sound.height <= 480.0
    expect field.x < sound.x < field.x + field.width
    tab.type("Symbol", typed)
    tab.tap(answer)
    expect sounds(tab) == "θ u n {expected} r e" and not is_correcting(tab)
  }
}

test "a drag that's under way is dropped unsaved, so a sound that only it made isn't offered" {
  tab = open_tab("/")
  drag_clip(tab, "nose", 315.0, 385.0)
  expect sounds(tab) == "θ u d n r e"
  tab.press_in(button, "enter")
  expect sounds(tab) == "θ u n d r e" and not is_correcting(tab)
  tab.pointer_up()
  expect tab.is_disabled("Undo")
}

test "the widest symbol doesn't push the mouth's readout off a phone" {
  tab = open_tab("/")
  tab.resize(320, 700)
  tab.click(button)
  enter(tab, "Symbol", "WWWWWWWW")
  expect tab.texts(css(".readout b")) == ["WWWWWWWW"]
  expect not tab.overflows_horizontally(css("html"))
}
