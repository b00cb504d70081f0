// What Ctrl+Z and Ctrl+Shift+Z do in a text field.
import test_tabs { BrowserTab, css, open_tab }
import ./helpers { headline, times }

with test_tabs

fn row(tab: BrowserTab, number: Int) -> List<Text> {
  ["Voiceless", "Voiced", "Nasal"].map(column => tab.value("Row {number}, {column}"))
}

test "in a cell, the keys bring back a deleted row and then its erased symbol" {
  tab = open_tab("/")
  tab.press_in("Row 5, Nasal", "end")
  tab.press("backspace")
  tab.click("Delete row 5")
  tab.click("Row 1, Voiced")
  tab.press("ctrl+z")
  expect row(tab, 5) == ["f", "v", ""] and row(tab, 6) == ["θ", "ð", ""]
  tab.press("ctrl+z")
  expect row(tab, 5) == ["f", "v", "ɱ"] and tab.is_disabled("Undo")
  tab.press("ctrl+shift+z")
  expect row(tab, 5) == ["f", "v", ""] and tab.is_focused("Row 1, Voiced")
}

test "in a correction or a time, Ctrl+Z leaves an older edit of the table alone" {
  tab = open_tab("/")
  tab.type("Row 2, Voiced", "d̪")
  tab.click("otto")
  tab.press_in(css(".track-tip .clip"), "left")
  tab.double_click(css(".sound:first-child b"))
  for _ in 0..3 { tab.press("ctrl+z") }
  expect tab.is_focused("Symbol") and tab.value("Symbol") == "o"
  expect tab.value("Row 2, Voiced") == "d̪"
  tab.press("ɔ")
  tab.press("enter")
  expect headline(tab) == "[ɔktɔ] → [ɔtːɔ]" and times(tab).ends_with(" 215–445")

  tab.click("Newer end")
  for _ in 0..3 { tab.press("ctrl+z") }
  expect tab.is_focused("Newer end") and times(tab).ends_with(" 215–445")
  tab.click("thunder")
  expect headline(tab) == "[θunre] → [θund̪re]"
}
