// What Ctrl+Z and Ctrl+Shift+Z do in a text field.
import random
import test_tabs { BrowserTab, css, open_tab }
import ./helpers { click_each, find_saved, headline, nose, times }

with test_tabs

fn row(tab: BrowserTab, number: Int) -> List<Text> {
  ["Voiceless", "Voiced", "Nasal"].map(column => tab.value("Row {number}, {column}"))
}

test "in a cell, the keys bring back a deleted row and then its erased symbol" {
  tab = open_tab("/")
  tab.press_in("Row 5, Nasal", "end")
  tab.press("backspace")
  tab.click("Delete row 5")
  tab.click("Row 1, Voiced")
  tab.press("ctrl+z")
  expect row(tab, 5) == ["f", "v", ""] and row(tab, 6) == ["θ", "ð", ""]
  tab.press("ctrl+z")
  expect row(tab, 5) == ["f", "v", "ɱ"] and tab.is_disabled("Undo")
  tab.press("ctrl+shift+z")
  expect row(tab, 5) == ["f", "v", ""] and tab.is_focused("Row 1, Voiced")
}

test "in a correction or a time, Ctrl+Z leaves an older edit of the table alone" {
  tab = open_tab("/")
  tab.type("Row 2, Voiced", "d̪")
  tab.click("otto")
  tab.press_in(css(".track-tip .clip"), "left")
  tab.double_click(css(".sound:first-child b"))
  for _ in 0..3 { tab.press("ctrl+z") }
  expect tab.is_focused("Symbol") and tab.value("Symbol") == "o"
  expect tab.value("Row 2, Voiced") == "d̪"
  tab.press("ɔ")
  tab.press("enter")
  expect headline(tab) == "[ɔktɔ] → [ɔtːɔ]" and times(tab).ends_with(" 215–445")

  tab.click("Newer end")
  for _ in 0..3 { tab.press("ctrl+z") }
  expect tab.is_focused("Newer end") and times(tab).ends_with(" 215–445")
  tab.click("thunder")
  expect headline(tab) == "[θunre] → [θund̪re]"
}

type Act = type_in_cell | erase_cell | delete_row | lower_row | move_clip | undo | redo

fn edit_with(tab: BrowserTab, act: Act, number: Int) {
  match act {
    :type_in_cell => tab.type("Row {number}, Voiced", "x{number}")
    :erase_cell => {
      tab.press_in("Row {number}, Nasal", "ctrl+a")
      tab.press("backspace")
    }
    :delete_row => tab.click("Delete row {number}")
    :lower_row => tab.click("Lower row {number}")
    :move_clip => tab.press_in(css(nose), "left")
    :undo => if tab.is_enabled("Undo") { tab.click("Undo") }
    :redo => if tab.is_enabled("Redo") { tab.click("Redo") }
  }
}

test "after any edits, the keys in a cell do just what the buttons do in another browser" {
  set_time_limit(120s)
  var source = random.new(u64(each(0..3)))
  (keyed, clicked) = (open_tab("/"), open_tab("/", browser: "other"))
  choices: List<Act> = Act.all + [Act.undo, Act.undo, Act.redo]
  for _ in 0..20 {
    (act, number) = (choices[source.below(choices.size)], 1 + source.below(3))
    edit_with(clicked, act, number)
    match act {
      :undo => keyed.press_in("Row {number}, Voiced", "ctrl+z")
      :redo => keyed.press_in("Row {number}, Voiced", "ctrl+shift+z")
      else => edit_with(keyed, act, number)
    }

    expect find_saved(keyed) == find_saved(clicked) and row(keyed, number) == row(clicked, number)
  }
}

// Every other text field, and what's clicked to get to it.
const other_fields: List<(Text, List<Text>)> = [
  ("Symbol", ["Correct the symbol"]),
  ("Symbol for this sound", []),
  ("Newer start", []),
  ("Older pronunciation", ["New word"]),
  ("Title", ["More", "Edit title and note"]),
  ("Note", ["More", "Edit title and note"]),
  ("Name", ["Rename arrangement"]),
]

// Leaves typing in a time and in the table for the browser to undo, and an unknown sound to name.
fn type_elsewhere(tab: BrowserTab) {
  tab.click(css(nose))
  tab.type("Older end", "420")
  tab.type("Row 1, Voiced", "B")
  tab.type("Row 2, Voiced", " ")
}

test "in any other field, the keys undo and redo its own typing, and reach nothing else" {
  set_time_limit(120s)
  (field, clicks) = other_fields[each(0..other_fields.size)]
  tab = open_tab("/")
  type_elsewhere(tab)
  click_each(tab, clicks)
  (work, untouched) = (find_saved(tab), tab.value(field))
  tab.press_in(field, "ctrl+a")
  tab.press("5")
  for (key, expected) in [("ctrl+z", untouched), ("ctrl+shift+z", "5")] {
    for _ in 0..4 {
      tab.press(key)
      expect tab.value(field) == expected and tab.is_focused(field) and find_saved(tab) == work
    }
  }
}

test "the keys on a dialog's button, and the browser's Ctrl+Y in a cell, change nothing" {
  tab = open_tab("/")
  type_elsewhere(tab)
  tab.press_in("Newer end", "5")
  tab.press("ctrl+z")
  work = find_saved(tab)
  tab.press_in("Row 1, Voiced", "ctrl+y")
  expect tab.is_focused("Row 1, Voiced") and tab.value("Newer end") == "365"
  tab.click("New word")
  for key in ["ctrl+z", "ctrl+z", "ctrl+shift+z"] {
    tab.press_in("Cancel", key)
    expect tab.is_focused("Cancel") and find_saved(tab) == work
  }
}
