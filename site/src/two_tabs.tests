// What's made in one tab has to survive whatever is done in another.
import test_tabs { BrowserTab, css, open_tab }
import ./helpers {
  add_named, click_each, enter, headline, label, nose, open_description, rename_to,
  replace_in_saved, saved_notebook, says,
}
import ./rules/word { Word }

with test_tabs

// Renames film to "mine", as another tab would while this one is frozen and hears nothing.
fn rename_unheard(tab: BrowserTab) {
  replace_in_saved(tab, `"title":"film"`, `"title":"mine"`, is_heard: false)
}

test "a tab that slept through another's work catches up, and doesn't save over it" {
  tab = open_tab("/")
  tab.type("Shortest sound", "25")
  rename_unheard(tab)
  tab.press_in(css(nose), "left")
  expect tab.is_visible("mine") and tab.is_disabled("Undo")
  expect label(tab, nose) == "Nose open, 265 to 365 ms"
  expect tab.has_text(css(".toast"), "Another tab has changed your work")
  tab.press_in(css(nose), "left")
  tab.reload()
  expect tab.is_visible("mine") and label(tab, nose) == "Nose open, 260 to 360 ms"
}

test "edits still add up when there's no room to save them" {
  tab = open_tab("/")
  tab.type("Shortest sound", "25")
  tab.set_storage_full(true)
  for _ in 0..2 { tab.press_in(css(nose), "left") }
  expect label(tab, nose) == "Nose open, 255 to 355 ms"
  expect says(tab, "couldn't be saved")
  tab.set_storage_full(false)
  tab.press_in(css(nose), "left")
  tab.reload()
  expect label(tab, nose) == "Nose open, 250 to 350 ms"
}

// Each way in which the page saves the notebook.
type Act =
  | open_word
  | undo
  | redo
  | threshold
  | move_clip
  | add_clip
  | delete_clip
  | edit_cell
  | correct_symbol
  | new_word
  | describe
  | delete_word
  | add_arrangement
  | rename_arrangement
  | delete_arrangement

fn perform(tab: BrowserTab, act: Act) {
  match act {
    :open_word => tab.click("bon")
    :undo => tab.click("Undo")
    :redo => tab.click("Redo")
    :threshold => tab.type("Shortest sound", "40")
    :move_clip => tab.press_in(css(nose), "left")
    :add_clip => click_each(tab, ["Add to Lips", "Lips closed"])
    :delete_clip => tab.press_in(css(nose), "delete")
    :edit_cell => tab.type("Row 2, Voiced", "D")
    :correct_symbol => {
      tab.click("Correct the symbol")
      enter(tab, "Symbol", "D")
    }
    :new_word => click_each(tab, ["New word", "Lay it out"])
    :describe => {
      start_note(tab)
      tab.click("Save")
    }
    :delete_word => click_each(tab, ["More", "Delete word"])
    :add_arrangement => add_named(tab, "Added")
    :rename_arrangement => rename_to(tab, "Renamed")
    :delete_arrangement => {
      if not tab.is_visible("Latin") { tab.click("cambra") }
      tab.click("Delete arrangement")
    }
  }
}

fn start_note(tab: BrowserTab) {
  open_description(tab)
  tab.type("Note", "My note.")
}

// Leaves one step to undo and one to redo.
fn make_history(tab: BrowserTab) {
  tab.type("Shortest sound", "25")
  tab.press_in(css(nose), "right")
  tab.click("Undo")
}

test "nothing that a sleeping tab does erases the work that it missed" {
  set_time_limit(120s)
  act = Act.all[each(0..Act.all.size)]
  tab = open_tab("/")
  make_history(tab)

  // Opening a word is a save too, so the tab has to be in a long one before it sleeps.
  if act == :delete_arrangement { tab.click("cambra") }
  rename_unheard(tab)
  perform(tab, act)
  tab.reload()
  expect tab.is_visible("mine")

  // What was typed in a dialog is kept too.
  expect tab.is_visible("untitled") == (act == :new_word)
  expect tab.is_visible("My note.") == (act == :describe)
  expect tab.is_visible("Added") == (act == :add_arrangement)
  expect tab.is_visible("Renamed") == (act == :rename_arrangement)
}

test "a note that's being written stays with its word when another tab opens a different one" {
  (one, other) = (open_tab("/"), open_tab("/"))
  start_note(one)
  other.click("bon")
  expect one.value("Note") == "My note."
  one.click("Save")
  expect headline(one) == "[θunre] → [θundre]" and one.is_visible("My note.")
}

test "a note for a word that another tab deletes brings it back, and spares the next word" {
  (one, other) = (open_tab("/"), open_tab("/"))
  start_note(one)
  perform(other, :delete_word)
  one.click("Save")
  expect one.is_visible("impar")
  expect headline(one) == "[θunre] → [θundre]" and one.is_visible("My note.")
}

test "whatever another tab does meanwhile, a new title is saved and nothing else is changed" {
  set_time_limit(120s)
  act = Act.all[each(0..Act.all.size)]
  (one, other) = (open_tab("/"), open_tab("/"))
  make_history(other)
  thunder = saved_notebook(one).words[0]
  open_description(one)
  one.type("Title", "þunor")
  perform(other, act)
  var expected = saved_notebook(one).words
  one.click("Save")

  // If there's no longer a word with that title and note, it's saved as a word of its own.
  if act is :describe | :delete_word {
    expected.push(Word { ..thunder, title: "þunor" })
  } else {
    expected[0].title = "þunor"
  }

  expect saved_notebook(one).words == expected
}

test "a deleted word can be brought back after another tab has only looked at a word" {
  (one, other) = (open_tab("/"), open_tab("/"))
  perform(one, :delete_word)
  other.click("bon")
  expect one.is_enabled("Undo")
  one.click("Undo")
  expect headline(one) == "[θunre] → [θundre]"
}

test "a tab loses its Undo just when another has changed something" {
  set_time_limit(120s)
  act = Act.all[each(0..Act.all.size)]
  (one, other) = (open_tab("/"), open_tab("/"))
  one.type("Row 1, Voiced", "B")

  // The other tab needs a history of its own to undo or redo, and making that is a change.
  if act is :undo | :redo { make_history(other) }
  perform(other, act)
  expect one.is_enabled("Undo") == (act == :open_word)
}
