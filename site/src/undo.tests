// What Undo and Redo take back, and which word they show. Their keys are in undo_keys.tests.
import test_tabs { css, open_tab }
import ./helpers { headline, nose }

with test_tabs

test "Redo shows the word that it changes" {
  tab = open_tab("/")
  tab.press_in(css(nose), "left")
  tab.click("impar")
  tab.click("Undo")
  expect headline(tab) == "[θunre] → [θundre]"
  tab.click("Redo")
  expect headline(tab) == "[θunre] → [θuũndre]"
}

test "Undo and Redo show the word of each edit, whichever was open" {
  set_time_limit(120s)
  titles = ["thunder", "impar", "bon"]
  edited = [titles[0], titles[each(0..2)]]
  visited = titles[2]
  tab = open_tab("/")
  for title in edited {
    tab.click(title)
    tab.press_in(css(nose), "left")
    tab.click(visited)
  }

  for (button, step) in [("Undo", 1), ("Undo", 0), ("Redo", 0), ("Redo", 1), ("Undo", 1)] {
    tab.click(button)
    expect tab.texts(css("[role=tab][aria-selected=true]")) == [edited[step]]
    tab.click(visited)
  }
}
