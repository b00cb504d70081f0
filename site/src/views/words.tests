import test_tabs { BrowserTab, css, open_tab }
import ../helpers {
  click_at, click_each, enter, headline, lay_out_word, lengths, open_description, open_title,
  whereabouts,
}

with test_tabs

test "a typed word is laid out, and its own change can be made" {
  tab = open_tab("/")
  tab.click("New word")
  tab.type("Older pronunciation", "amqa")
  expect tab.is_visible("The table has no symbol at the start of “qa”.")
  tab.type("Older pronunciation", "amlaamla")
  expect tab.is_visible("There’s room for 7 sounds.") and tab.is_disabled("Lay it out")
  tab.type("Older pronunciation", "amla")
  tab.click("Lay it out")
  tab.click("Nose open, 250 to 350 ms")
  enter(tab, "Newer end", "310")
  expect headline(tab) == "[amla] → [ambla]"
  expect tab.texts(css(".stage .range")) == ["0–74%", "75–100%"]
}

test "a word can be renamed, deleted and brought back" {
  tab = open_tab("/")
  tab.click("film")
  open_description(tab)
  tab.type("Title", "fillum")
  tab.click("Save")
  tab.click("More")
  tab.click("Delete word")
  expect headline(tab) == "[kamera] → [kamra] → [kambra]" and not tab.is_visible("fillum")
  tab.click("Undo")
  expect headline(tab) == "[film] → [filəm]" and tab.is_visible("fillum")
}

test "a typed symbol is drafted as itself, though a higher row has its plainest gestures" {
  tab = open_tab("/")
  tab.click("Add a row for the playhead")
  tab.type("Row 1, Voiced", "ɖ")
  lay_out_word(tab, "daɖa")
  expect headline(tab) == "[daɖa] → [daɖa]"
}

fn click_outside_dialog(tab: BrowserTab) { click_at(tab, css("dialog"), -30.0, -30.0) }

test "a stray click outside a dialog keeps what has been typed in it" {
  tab = open_tab("/")
  open_description(tab)
  tab.type("Note", "See Campbell, §478.")
  click_outside_dialog(tab)
  expect tab.count(css("dialog")) == 1 and tab.value("Note") == "See Campbell, §478."
  tab.press("escape")
  tab.click("New word")
  tab.type("Older pronunciation", "θʃə")
  click_outside_dialog(tab)
  expect tab.count(css("dialog")) == 1 and tab.value("Older pronunciation") == "θʃə"
}

test "deleting a word opens its neighbor, and the last one can't be deleted" {
  tab = open_tab("/")
  click_each(tab, ["cambra", "More", "Delete word"])
  expect open_title(tab) == "film"
  for _ in 0..7 { click_each(tab, ["More", "Delete word"]) }
  tab.click("More")
  expect tab.texts(css("[role=tab]")) == ["thunder"] and tab.is_disabled("Delete word")
  tab.press("escape")
  tab.click("Undo")
  expect tab.texts(css("[role=tab]")) == ["thunder", "impar"] and open_title(tab) == "impar"
}

test "a word that's typed with the letter buttons opens at 100%, and a blank one at 0%" {
  tab = open_tab("/")
  tab.type("Blend", "40")
  tab.click("New word")
  tab.type("Older pronunciation", "a ")
  click_each(tab, [css(".letters button", text: "ŋ"), css(".letters button", text: "ə")])
  expect tab.is_focused("Older pronunciation")
  tab.click("Lay it out")
  expect open_title(tab) == "a ŋə" and headline(tab) == "[aŋə] → [aŋə]"
  expect lengths(tab) == "100 100 100" and whereabouts(tab) == "Older → Newer 100%"
  expect tab.is_visible("Lay out the word in Older. Then choose Newer, and slide a clip.")
  lay_out_word(tab, "")
  expect open_title(tab) == "untitled" and headline(tab) == "[] → []"
  expect whereabouts(tab) == "Older → Newer 0%"
}
