import test_tabs { css, open_tab }
import ../helpers { headline, label, sounds }

with test_tabs

test "editing the cell that's in use changes the transcription, and blanking it gives unknown" {
  tab = open_tab("/")
  expect label(tab, ".in-use") == "Row 2, Voiced"
  tab.type("Row 2, Voiced", "d̪")
  expect headline(tab) == "[θunre] → [θund̪re]"
  tab.type("Row 2, Voiced", " ")
  expect sounds(tab) == "θ u n ? r e" and tab.texts(css(".event")) == ["[?] appears"]
  tab.click("Undo")
  expect sounds(tab) == "θ u n d r e" and tab.value("Row 2, Voiced") == "d"
}

test "an unknown sound can be named where it's shown" {
  tab = open_tab("/")
  tab.click("Delete row 2")
  expect sounds(tab) == "θ u ũ ? ? r e" and tab.is_disabled("Add to the table")
  tab.type("Symbol for this sound", "D")
  tab.click("Add to the table")
  expect sounds(tab) == "θ u ũ ? D r e"
  tab.click("Restore the table")
  expect sounds(tab) == "θ u n d r e"
}

test "the order of the rows decides which closure is heard" {
  tab = open_tab("/")
  tab.click("impar")
  tab.click("Lower row 1")
  expect headline(tab) == "[inpar] → [inpar]" and tab.is_focused("Lower row 2")
  tab.click("Raise row 2")
  expect headline(tab) == "[inpar] → [impar]"
}

test "a row that's raised to the top stays there if Enter is pressed again" {
  tab = open_tab("/")
  tab.press_in("Raise row 2", "enter")
  tab.press("enter")
  expect tab.value("Row 1, Voiced") == "d" and tab.value("Row 2, Voiced") == "b"
}

test "the focus stays with a row however far it's moved, toward either end" {
  (verb, from, step) = [("Raise", 3, -1), ("Lower", 27, 1)][each(0..2)]
  tab = open_tab("/")
  tab.type("Row {from}, Voiced", "mine")
  tab.focus("{verb} row {from}")
  for presses in 1..=4 {
    tab.press("enter")
    row = (from + presses * step).clamp(1, 29)
    expect tab.value("Row {row}, Voiced") == "mine" and tab.is_focused("{verb} row {row}")
  }
}

test "a row for the playhead singles out one shape of the mouth, until it's widened" {
  tab = open_tab("/")
  tab.type("Playhead", "480")
  tab.click("Add a row for the playhead")
  expect sounds(tab) == "θ u n d r e"
  tab.type("Row 1, Voiced", "rʲ")
  expect sounds(tab) == "θ u n d r rʲ e"
  tab.type("Row 1, Tongue body", "any")
  expect sounds(tab) == "θ u n d rʲ e"
}

test "every column has room for its fields, from a phone to a wide screen" {
  tab = open_tab("/")
  for width in [390, 800, 1024, 1280, 1920] {
    tab.resize(width, 900)
    expect tab.count(css("td:has(.track-tip)")) > 0
    expect not tab.overflows_horizontally(css(".symbols td"))
    expect not tab.overflows_horizontally(css("html"))
    expect tab.overflows_horizontally(css(".symbols")) == (width < 1280)
  }
}
