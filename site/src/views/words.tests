import test_tabs { BrowserTab, css, open_tab }
import ../helpers { click_at, enter, headline, lay_out_word, open_description }

with test_tabs

test "a typed word is laid out, and its own change can be made" {
  tab = open_tab("/")
  tab.click("New word")
  tab.type("Older pronunciation", "amqa")
  expect tab.is_visible("The table has no symbol at the start of “qa”.")
  tab.type("Older pronunciation", "amlaamla")
  expect tab.is_visible("There’s room for 7 sounds.") and tab.is_disabled("Lay it out")
  tab.type("Older pronunciation", "amla")
  tab.click("Lay it out")
  tab.click("Nose open, 250 to 350 ms")
  enter(tab, "Newer end", "310")
  expect headline(tab) == "[amla] → [ambla]"
  expect tab.texts(css(".stage .range")) == ["0–74%", "75–100%"]
}

test "a word can be renamed, deleted and brought back" {
  tab = open_tab("/")
  tab.click("film")
  open_description(tab)
  tab.type("Title", "fillum")
  tab.click("Save")
  tab.click("More")
  tab.click("Delete word")
  expect headline(tab) == "[kamera] → [kamra] → [kambra]" and not tab.is_visible("fillum")
  tab.click("Undo")
  expect headline(tab) == "[film] → [filəm]" and tab.is_visible("fillum")
}

test "a typed symbol is drafted as itself, though a higher row has its plainest gestures" {
  tab = open_tab("/")
  tab.click("Add a row for the playhead")
  tab.type("Row 1, Voiced", "ɖ")
  lay_out_word(tab, "daɖa")
  expect headline(tab) == "[daɖa] → [daɖa]"
}

fn click_outside_dialog(tab: BrowserTab) { click_at(tab, css("dialog"), -30.0, -30.0) }

test "a stray click outside a dialog keeps what has been typed in it" {
  tab = open_tab("/")
  open_description(tab)
  tab.type("Note", "See Campbell, §478.")
  click_outside_dialog(tab)
  expect tab.count(css("dialog")) == 1 and tab.value("Note") == "See Campbell, §478."
  tab.press("escape")
  tab.click("New word")
  tab.type("Older pronunciation", "θʃə")
  click_outside_dialog(tab)
  expect tab.count(css("dialog")) == 1 and tab.value("Older pronunciation") == "θʃə"
}
