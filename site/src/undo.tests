// What Undo and Redo take back, and which word they show. Their keys are in undo_keys.tests.
import test_tabs { css, open_tab }
import ./helpers { click_each, headline, nose, open_description, open_title, times, whereabouts }

with test_tabs

test "Redo shows the word that it changes" {
  tab = open_tab("/")
  tab.press_in(css(nose), "left")
  tab.click("impar")
  tab.click("Undo")
  expect headline(tab) == "[θunre] → [θundre]"
  tab.click("Redo")
  expect headline(tab) == "[θunre] → [θuũndre]"
}

test "Undo and Redo show the word of each edit, whichever was open" {
  set_time_limit(120s)
  titles = ["thunder", "impar", "bon"]
  edited = [titles[0], titles[each(0..2)]]
  visited = titles[2]
  tab = open_tab("/")
  for title in edited {
    tab.click(title)
    tab.press_in(css(nose), "left")
    tab.click(visited)
  }

  for (button, step) in [("Undo", 1), ("Undo", 0), ("Redo", 0), ("Redo", 1), ("Undo", 1)] {
    tab.click(button)
    expect open_title(tab) == edited[step]
    tab.click(visited)
  }
}

test "opening a word ends a slider's Undo step, and leaves Redo until the next edit" {
  tab = open_tab("/")
  for ms in ["35", "40"] { tab.type("Shortest sound", ms) }
  tab.click("bon")
  for ms in ["45", "50"] { tab.type("Shortest sound", ms) }
  tab.click("Undo")
  expect tab.value("Shortest sound") == "40" and open_title(tab) == "bon"
  tab.click("Undo")
  expect tab.value("Shortest sound") == "30" and open_title(tab) == "thunder"
  expect tab.is_disabled("Undo")
  tab.click("otto")
  expect tab.is_enabled("Redo")
  tab.type("Row 1, Voiced", "B")
  expect tab.is_disabled("Redo")
}

test "a clip stays chosen through edits, but not through an Undo or a new title" {
  tab = open_tab("/")
  click_each(tab, ["cambra", css(nose), "Early Romance"])
  tab.type("Shortest sound", "35")
  tab.type("Row 1, Voiced", "β")
  tab.click("Delete arrangement")
  expect headline(tab) == "[kamera] → [kamβra]" and whereabouts(tab) == "Latin → Catalan 100%"
  expect tab.count(css(".chosen")) == 1 and times(tab) == "220–320 220–290"
  tab.click("Undo")
  expect headline(tab) == "[kamera] → [kamra] → [kamβra]" and tab.count(css(".chosen")) == 0
  tab.click(css(nose))
  expect tab.count(css(".chosen")) == 1
  open_description(tab)
  tab.type("Title", "room")
  tab.click("Save")
  expect open_title(tab) == "room" and tab.count(css(".chosen")) == 0
}
