// What becomes of edits that there's no room to save, and of another tab's work meanwhile.
import json
import random
import test_tabs { BrowserTab, css, open_tab }
import ./helpers {
  before_chains, enter, find_saved, headline, is_correcting, label, lay_out_word, nose,
  open_correction, open_description, open_with_saved, put_saved, saved_notebook, says,
}
import ./rules/notebook { Notebook }

with test_tabs

const not_saved = "Your changes couldn't be saved"
const edits_gone = "unsaved edits are gone"

// The words that come after the nine examples.
fn added_words(tab: BrowserTab) -> List<Text> { tab.texts(css("[role=tab]"))[9..] }

// Two tabs on bon, the first of which couldn't save the word amla. There's room again.
fn after_failed_save() -> (BrowserTab, BrowserTab) {
  one = open_tab("/")
  one.click("bon")
  other = open_tab("/")
  one.set_storage_full(true)
  lay_out_word(one, "amla")
  expect says(one, not_saved) and added_words(one) == ["amla"]
  one.set_storage_full(false)
  (one, other)
}

test "a tab whose save failed gives way to the word that another tab saves" {
  set_time_limit(120s)
  (one, other) = after_failed_save()
  lay_out_word(other, "anra")
  expect added_words(one) == ["anra"] and one.is_disabled("Undo")
  expect says(one, edits_gone) and not says(one, not_saved)
  one.type("Shortest sound", "40")
  one.click("Undo")
  for tab in [one, other] {
    expect added_words(tab) == ["anra"]
    tab.reload()
    expect added_words(tab) == ["anra"]
  }
}

test "a title and a note that another tab saves survive an edit and an Undo" {
  set_time_limit(120s)
  (one, other) = after_failed_save()
  open_description(other)
  other.type("Title", "mine")
  other.type("Note", "My note")
  other.click("Save")
  one.type("Shortest sound", "40")
  while one.is_enabled("Undo") { one.click("Undo") }
  expect says(one, edits_gone)
  for tab in [one, other] {
    tab.reload()
    expect tab.is_visible("mine") and tab.is_visible("My note") and added_words(tab) == []
  }
}

test "edits still add up when there's no room to save them" {
  tab = open_tab("/")
  tab.type("Shortest sound", "25")
  tab.set_storage_full(true)
  for _ in 0..2 { tab.press_in(css(nose), "left") }
  expect label(tab, nose) == "Nose open, 255 to 355 ms"
  expect says(tab, not_saved)
  tab.set_storage_full(false)
  tab.press_in(css(nose), "left")
  tab.reload()
  expect label(tab, nose) == "Nose open, 250 to 350 ms"
}

test "each edit that can't be saved says so, and the first that can saves them all" {
  tab = open_tab("/")
  tab.set_storage_full(true)
  lay_out_word(tab, "amla")
  tab.click("Dismiss")
  expect not says(tab, not_saved)
  lay_out_word(tab, "anra")
  expect says(tab, not_saved)
  tab.set_storage_full(false)
  tab.type("Shortest sound", "35")
  expect not says(tab, not_saved)
  tab.reload()
  expect added_words(tab) == ["amla", "anra"]
}

test "a correction that can't be saved can be undone, and Redo saves it once there's room" {
  tab = open_tab("/")
  tab.set_storage_full(true)
  open_correction(tab, "d")
  enter(tab, "Symbol", "D")
  expect not is_correcting(tab) and headline(tab) == "[θunre] → [θunDre]" and says(tab, not_saved)
  tab.click("Dismiss")
  expect not says(tab, not_saved)
  tab.click("Undo")
  expect headline(tab) == "[θunre] → [θundre]" and says(tab, not_saved)
  tab.set_storage_full(false)
  tab.click("Redo")
  expect not says(tab, not_saved)
  tab.reload()
  expect headline(tab) == "[θunre] → [θunDre]"
}

test "a tab that has given way can save the work as it was before" {
  set_time_limit(120s)
  (one, other) = after_failed_save()
  other.type("Shortest sound", "40")
  one.type("Shortest sound", "30")
  expect other.value("Shortest sound") == "30"
}

test "work from before chains isn't taken for another tab's, and nor is opening a word" {
  set_time_limit(120s)
  one = open_with_saved(before_chains)
  other = open_tab("/")
  one.set_storage_full(true)
  for typed in ["anra", "asra"] { lay_out_word(one, typed) }
  one.set_storage_full(false)
  other.click("bon")
  one.type("Shortest sound", "35")
  expect added_words(other) == ["anra", "asra"] and not says(one, edits_gone)
}

test "after a failed save, the notice of unreadable work offers just that work" {
  tab = open_tab("/")
  tab.set_storage_full(true)
  lay_out_word(tab, "amla")
  put_saved(tab, "spoiled")
  expect says(tab, "Some saved work couldn’t be read.") and added_words(tab) == ["amla"]
  put_saved(tab, json.encode(Notebook()))
  expect tab.count(css(".unread-work")) == 0 and added_words(tab) == ["amla"]
}

fn stored(tab: BrowserTab) -> Notebook {
  if find_saved(tab) is none { Notebook() } else { saved_notebook(tab) }
}

fn dismiss_messages(tab: BrowserTab) {
  while tab.count(css(".toast")) > 0 { tab.click(css(".toast:first-child button")) }
  if says(tab, not_saved) { tab.click("Dismiss") }
}

// A tab that's frozen doesn't hear what the other does.
type Act =
  | move_threshold
  | undo
  | open_word
  | fill_storage
  | make_room
  | other_edits(is_heard: Bool)
  | other_looks(is_heard: Bool)

// Each edit sets a threshold that's never been used, which then stands for that version of the
// work. `seen` is the saved version that the tab last knew of, and `earlier` those it may undo to.
data Versions { saved: Int = 30, seen: Int = 30, shown: Int = 30, earlier: List<Int> = [] }

test "whatever two tabs do, saved work wins, and an edit is only lost with a message" {
  set_time_limit(120s)
  var source = random.new(u64(each(0..6))), model = Versions {}, is_full = true
  likely: List<Act> = [:move_threshold, :move_threshold, :undo, :fill_storage, :open_word]
  others = [true, false].flat_map(heard => [Act.other_edits(heard), Act.other_looks(heard)])
  choices = likely + likely + others + [Act.make_room]
  tab = open_tab("/")
  tab.set_storage_full(is_full)
  for fresh in 31..56 {
    act = choices[source.below(choices.size)]
    if act == :undo and tab.is_disabled("Undo") { continue }
    match act {
      :move_threshold => tab.type("Shortest sound", "{fresh}")
      :undo => tab.click("Undo")
      :open_word => tab.press_in(css("[role=tab][aria-selected=true]"), "right")
      :fill_storage | :make_room => {
        is_full = act == :fill_storage
        tab.set_storage_full(is_full)
        continue
      }
      :other_edits(is_heard) | :other_looks(is_heard) => {
        if act is :other_edits(_) { model.saved = fresh }
        theirs = Notebook { ..stored(tab), open: fresh % 9, threshold: model.saved }
        put_saved(tab, json.encode(theirs), is_heard: is_heard)
        if not is_heard { continue }
      }
    }

    shown = tab.value("Shortest sound").to_int() else panic("a slider has a number")
    expect says(tab, edits_gone) == (model.saved != model.seen and model.shown != model.seen)
    if model.saved != model.seen {
      model = Versions { saved: model.saved, seen: model.saved, shown: model.saved }
      expect tab.is_disabled("Undo") and not says(tab, not_saved)
    } else if act is :move_threshold | :undo | :open_word {
      if act == :undo { expect model.earlier.has(shown) }
      model.earlier.push(model.shown)
      model.shown = match act {
        :move_threshold => fresh
        :undo => shown
        else => model.shown
      }

      if not is_full { (model.saved, model.seen) = (model.shown, model.shown) }
      if model.shown != model.saved or not is_full { expect says(tab, not_saved) == is_full }
    }

    expect shown == model.shown and stored(tab).threshold == model.saved
    dismiss_messages(tab)
  }
}
