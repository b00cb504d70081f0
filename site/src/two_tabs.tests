// What's made in one tab has to survive whatever is done in another. For two tabs whose storage
// is full or unreadable, see full_storage.tests and unread_work.tests.
import test_tabs { BrowserTab, css, open_tab }
import ./helpers {
  add_named, arrangements, click_each, enter, headline, is_correcting, label, nose, open_at,
  open_correction, open_description, rename_to, replace_in_saved, saved_notebook, sounds, times,
  whereabouts,
}
import ./rules/word { Word }

with test_tabs

test "two tabs take turns, and neither can undo the other's work" {
  (one, other) = (open_tab("/"), open_tab("/"))
  one.press_in(css(nose), "left")
  other.press_in(css(nose), "left")
  expect label(one, nose) == "Nose open, 255 to 355 ms" and one.is_disabled("Undo")
}

// Renames film to "mine", as another tab would while this one is frozen and hears nothing.
fn rename_unheard(tab: BrowserTab) {
  replace_in_saved(tab, `"title":"film"`, `"title":"mine"`, is_heard: false)
}

test "a tab that slept through another's work catches up, and doesn't save over it" {
  tab = open_tab("/")
  tab.type("Shortest sound", "25")
  rename_unheard(tab)
  tab.press_in(css(nose), "left")
  expect tab.is_visible("mine") and tab.is_disabled("Undo")
  expect label(tab, nose) == "Nose open, 265 to 365 ms"
  expect tab.has_text(css(".toast"), "Another tab has changed your work")
  tab.press_in(css(nose), "left")
  tab.reload()
  expect tab.is_visible("mine") and label(tab, nose) == "Nose open, 260 to 360 ms"
}

// Each way in which the page saves the notebook.
type Act =
  | open_word
  | undo
  | redo
  | threshold
  | move_clip
  | add_clip
  | delete_clip
  | edit_cell
  | correct_symbol
  | new_word
  | describe
  | delete_word
  | add_arrangement
  | rename_arrangement
  | delete_arrangement

fn perform(tab: BrowserTab, act: Act) {
  match act {
    :open_word => tab.click("bon")
    :undo => tab.click("Undo")
    :redo => tab.click("Redo")
    :threshold => tab.type("Shortest sound", "40")
    :move_clip => tab.press_in(css(nose), "left")
    :add_clip => click_each(tab, ["Add to Lips", "Lips closed"])
    :delete_clip => tab.press_in(css(nose), "delete")
    :edit_cell => tab.type("Row 2, Voiced", "D")
    :correct_symbol => {
      tab.click("Correct the symbol")
      enter(tab, "Symbol", "D")
    }
    :new_word => click_each(tab, ["New word", "Lay it out"])
    :describe => {
      start_note(tab)
      tab.click("Save")
    }
    :delete_word => click_each(tab, ["More", "Delete word"])
    :add_arrangement => add_named(tab, "Added")
    :rename_arrangement => rename_to(tab, "Renamed")
    :delete_arrangement => {
      if not tab.is_visible("Latin") { tab.click("cambra") }
      tab.click("Delete arrangement")
    }
  }
}

fn start_note(tab: BrowserTab) {
  open_description(tab)
  tab.type("Note", "My note.")
}

// Leaves one step to undo and one to redo.
fn make_history(tab: BrowserTab) {
  tab.type("Shortest sound", "25")
  tab.press_in(css(nose), "right")
  tab.click("Undo")
}

test "nothing that a sleeping tab does erases the work that it missed" {
  set_time_limit(120s)
  act = Act.all[each(0..Act.all.size)]
  tab = open_tab("/")
  make_history(tab)

  // Opening a word is a save too, so the tab has to be in a long one before it sleeps.
  if act == :delete_arrangement { tab.click("cambra") }
  rename_unheard(tab)
  perform(tab, act)
  tab.reload()
  expect tab.is_visible("mine")

  // What was typed in a dialog is kept too.
  expect tab.is_visible("untitled") == (act == :new_word)
  expect tab.is_visible("My note.") == (act == :describe)
  expect tab.is_visible("Added") == (act == :add_arrangement)
  expect tab.is_visible("Renamed") == (act == :rename_arrangement)
}

test "a note that's being written stays with its word when another tab opens a different one" {
  (one, other) = (open_tab("/"), open_tab("/"))
  start_note(one)
  other.click("bon")
  expect one.value("Note") == "My note."
  one.click("Save")
  expect headline(one) == "[θunre] → [θundre]" and one.is_visible("My note.")
}

test "a note for a word that another tab deletes brings it back, and spares the next word" {
  (one, other) = (open_tab("/"), open_tab("/"))
  start_note(one)
  perform(other, :delete_word)
  one.click("Save")
  expect one.is_visible("impar")
  expect headline(one) == "[θunre] → [θundre]" and one.is_visible("My note.")
}

test "whatever another tab does meanwhile, a new title is saved and nothing else is changed" {
  set_time_limit(120s)
  act = Act.all[each(0..Act.all.size)]
  (one, other) = (open_tab("/"), open_tab("/"))
  make_history(other)
  thunder = saved_notebook(one).words[0]
  open_description(one)
  one.type("Title", "þunor")
  perform(other, act)
  var expected = saved_notebook(one).words
  one.click("Save")

  // If there's no longer a word with that title and note, it's saved as a word of its own.
  if act is :describe | :delete_word {
    expected.push(Word { ..thunder, title: "þunor" })
  } else {
    expected[0].title = "þunor"
  }

  expect saved_notebook(one).words == expected
}

test "a deleted word can be brought back after another tab has only looked at a word" {
  (one, other) = (open_tab("/"), open_tab("/"))
  perform(one, :delete_word)
  other.click("bon")
  expect one.is_enabled("Undo")
  one.click("Undo")
  expect headline(one) == "[θunre] → [θundre]"
}

test "a tab loses its Undo just when another has changed something" {
  set_time_limit(120s)
  act = Act.all[each(0..Act.all.size)]
  (one, other) = (open_tab("/"), open_tab("/"))
  one.type("Row 1, Voiced", "B")

  // The other tab needs a history of its own to undo or redo, and making that is a change.
  if act is :undo | :redo { make_history(other) }
  perform(other, act)
  expect one.is_enabled("Undo") == (act == :open_word)
}

test "the rounding goes by a threshold that another tab has set, even if this one slept through it" {
  tab = open_at("otto", "Older")
  tab.click(css(".track-tip .clip"))
  tab.type("Blend", "64")
  replace_in_saved(tab, `"threshold":30`, `"threshold":40`, is_heard: false)

  // The k lasts 39.6 ms at 64%, which would be rounded to 40.
  add_named(tab, "Middle")
  expect headline(tab) == "[okto] → [oto] → [otːo]"
}

test "a tab whose arrangement is deleted by another goes to the end of what's left" {
  (one, other) = (open_at("cambra", "Catalan"), open_at("cambra", "Catalan"))
  one.click(css(nose))
  other.click("Delete arrangement")
  expect whereabouts(one) == "Latin → Early Romance 100%"
  one.press_in(css(nose), "right")
  expect times(one) == "220–320 225–345"
}

test "a name that's being typed stays with its word when another tab opens a different one" {
  (one, other) = (open_at("cambra", "Catalan"), open_tab("/"))
  one.click("Add arrangement")
  one.type("Name", "Today")
  other.click("bon")
  one.click("Add")
  expect arrangements(other) == "Latin, Early Romance, Catalan, Today"
  expect whereabouts(one) == "Catalan → Today 100%"
}

test "a name is refused if another tab has changed the word meanwhile" {
  (one, other) = (open_at("cambra", "Early Romance"), open_at("cambra", "Latin"))
  one.click("Rename arrangement")
  one.type("Name", "Vulgar Latin")
  other.click("Delete arrangement")
  one.click("Save")
  expect one.has_text(css(".refusal"), "Another tab has changed this word.")
  expect arrangements(other) == "Early Romance, Catalan"
}

test "a correction is shared, and keeps what another tab has put in the table meanwhile" {
  (one, other) = (open_tab("/"), open_tab("/"))
  open_correction(one, "d")
  one.type("Symbol", "d̪")
  other.type("Row 2, Nasal", "N")
  one.press_in("Symbol", "enter")
  for tab in [one, other] { expect sounds(tab) == "θ u N d̪ r e" }
}

test "a correction's field closes if another tab takes its sound away, or opens another word" {
  (one, other) = (open_tab("/"), open_tab("/"))
  open_correction(one, "d")
  expect is_correcting(one)
  other.type("Shortest sound", "50")
  expect not is_correcting(one)

  open_correction(one, "θ")
  other.click("bon")
  other.click("thunder")
  expect not is_correcting(one) and sounds(one) == "θ u n r e"
}

test "a tab that slept through another's work keeps what was typed, to try again" {
  tab = open_tab("/")
  tab.type("Shortest sound", "40")
  open_correction(tab, "d")
  replace_in_saved(tab, `"θ"`, `"þ"`, is_heard: false)
  enter(tab, "Symbol", "d̪")
  expect sounds(tab) == "þ u n d r e" and tab.has_text(css(".toast"), "try that again")
  tab.press("enter")
  expect sounds(tab) == "þ u n d̪ r e"
}
