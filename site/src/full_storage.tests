// What becomes of edits that there's no room to save, and of another tab's work meanwhile.
import test_tabs { BrowserTab, css, open_tab }

with test_tabs

const not_saved = "Your changes couldn't be saved"
const edits_gone = "unsaved edits are gone"

fn says(tab: BrowserTab, words: Str) -> Bool { tab.has_text(css("body"), words) }

// The words that come after the nine examples.
fn added_words(tab: BrowserTab) -> List<Text> { tab.texts(css("[role=tab]"))[9..] }

fn lay_out(tab: BrowserTab, typed: Str) {
  tab.click("New word")
  tab.type("Older pronunciation", typed)
  tab.click("Lay it out")
}

// Two tabs on bon, the first of which couldn't save the word amla. There's room again.
fn after_failed_save() -> (BrowserTab, BrowserTab) {
  one = open_tab("/")
  one.click("bon")
  other = open_tab("/")
  one.set_storage_full(true)
  lay_out(one, "amla")
  expect says(one, not_saved) and added_words(one) == ["amla"]
  one.set_storage_full(false)
  (one, other)
}

test "a tab whose save failed gives way to the word that another tab saves" {
  (one, other) = after_failed_save()
  lay_out(other, "anra")
  expect added_words(one) == ["anra"] and one.is_disabled("Undo")
  expect says(one, edits_gone) and not says(one, not_saved)
  one.type("Shortest sound", "40")
  one.click("Undo")
  for tab in [one, other] {
    expect added_words(tab) == ["anra"]
    tab.reload()
    expect added_words(tab) == ["anra"]
  }
}

test "a title and a note that another tab saves survive an edit and an Undo" {
  (one, other) = after_failed_save()
  for target in ["More", "Edit title and note"] { other.click(target) }
  other.type("Title", "mine")
  other.type("Note", "My note")
  other.click("Save")
  one.type("Shortest sound", "40")
  while one.is_enabled("Undo") { one.click("Undo") }
  expect says(one, edits_gone)
  for tab in [one, other] {
    tab.reload()
    expect tab.is_visible("mine") and tab.is_visible("My note") and added_words(tab) == []
  }
}

test "each edit that can't be saved says so, and the first that can saves them all" {
  tab = open_tab("/")
  tab.set_storage_full(true)
  lay_out(tab, "amla")
  tab.click("Dismiss")
  expect not says(tab, not_saved)
  lay_out(tab, "anra")
  expect says(tab, not_saved)
  tab.set_storage_full(false)
  tab.type("Shortest sound", "35")
  expect not says(tab, not_saved)
  tab.reload()
  expect added_words(tab) == ["amla", "anra"]
}
