// What's made in one tab has to survive whatever is done in another.
import test_tabs { BrowserTab, css, open_tab }
import ./helpers { label }

with test_tabs

const nose = ".track-nose .clip"

// Renames film to "mine", as another tab would while this one is frozen and hears nothing.
fn rename_unheard(tab: BrowserTab) {
  saved = tab.stored(:local, "notebook") else panic("the test has to save something first")
  tab.store(:local, "notebook", saved.replace(`"title":"film"`, `"title":"mine"`), is_heard: false)
}

test "a tab that slept through another's work catches up, and doesn't save over it" {
  tab = open_tab("/")
  tab.type("Shortest sound", "25")
  rename_unheard(tab)
  tab.press_in(css(nose), "left")
  expect tab.is_visible("mine") and tab.is_disabled("Undo")
  expect label(tab, nose) == "Nose open, 265 to 365 ms"
  expect tab.has_text(css(".toast"), "Another tab has changed your work")
  tab.press_in(css(nose), "left")
  tab.reload()
  expect tab.is_visible("mine") and label(tab, nose) == "Nose open, 260 to 360 ms"
}

test "edits still add up when there's no room to save them" {
  tab = open_tab("/")
  tab.type("Shortest sound", "25")
  tab.set_storage_full(true)
  for _ in 0..2 { tab.press_in(css(nose), "left") }
  expect label(tab, nose) == "Nose open, 255 to 355 ms"
  expect tab.has_text(css("body"), "couldn't be saved")
  tab.set_storage_full(false)
  tab.press_in(css(nose), "left")
  tab.reload()
  expect label(tab, nose) == "Nose open, 250 to 350 ms"
}
