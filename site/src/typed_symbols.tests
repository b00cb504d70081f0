// The ways in which a symbol gets into the table, and what they make of what's typed.
import json
import test_tabs { BrowserTab, css, open_tab, wait }
import ./helpers {
  arrangements, enter, find_saved, headline, history, move_nose, open_at, open_correction,
  open_with_saved, rename_to, sounds, stages,
}
import ./rules/notebook { Notebook }
import ./rules/symbols { Airflow }

with test_tabs

fn open_with_saved_cell(row: Size, airflow: Airflow, symbol: Str) -> BrowserTab {
  var notebook = Notebook()
  notebook.rows[row - 1].symbols[Int(airflow)] = symbol
  open_with_saved(json.encode(notebook))
}

type Way = correction | cell | naming | saved_work

// Gives a symbol to bon's [o], which is read from row 22, Voiced, and leaves the blend at 40%.
fn respell_bon(way: Way, typed: Str) -> BrowserTab {
  tab = match way {
    :correction | :cell => open_tab("/")
    :naming => open_with_saved_cell(22, :voiced, "")
    :saved_work => open_with_saved_cell(22, :voiced, typed)
  }

  tab.click("bon")
  tab.type("Blend", "40")
  match way {
    :correction => {
      open_correction(tab, "o")
      enter(tab, "Symbol", typed)
    }
    :cell => tab.type("Row 22, Voiced", typed)
    :naming => {
      tab.click(css(".sound b", text: "?"))
      enter(tab, "Symbol for this sound", typed)
    }
    :saved_work => {}
  }

  tab
}

test "an o with a combining tilde is the table's own õ, however it gets there" {
  tab = respell_bon(Way.all[each(0..Way.all.size)], "o\u{303}")
  expect sounds(tab) == "b \u{f5} n"
  expect stages(tab) == ["[b\u{f5}n] 0–62%", "[b\u{f5}] 63–100%"]
  expect history(tab).last() == "[n] merges into [\u{f5}]"
}

// Marks in either order, a character that stands for another, and a syllable in its parts.
const equivalents: List<(Text, Text)> = [
  ("e\u{303}\u{329}", "\u{1ebd}\u{329}"),
  ("n\u{325}\u{329}\u{301}", "n\u{301}\u{325}\u{329}"),
  ("\u{212b}", "A\u{30a}"),
  ("\u{d55c}", "\u{1112}\u{1161}\u{11ab}"),
]

test "two ways of typing a symbol make one sound, whichever way each gets into the table" {
  set_time_limit(120s)
  way = Way.all[each(0..Way.all.size)]
  (typed, other) = equivalents[each(0..equivalents.size)]
  tab = respell_bon(way, typed)
  tab.type("Row 22, Nasal", other)
  expect tab.texts(css(".stage .range")) == ["0–62%", "63–100%"] and tab.count(css(".sound")) == 3
}

const has_length_mark = "A symbol can’t hold ː, which is added to each long sound."
const has_question_mark = "A symbol can’t hold ?, which stands for an unknown sound."
const has_space = "A symbol can’t hold a space, which stands for a pause."
const too_long = "A symbol can have at most 8 characters."

fn reasons(tab: BrowserTab) -> Text {
  tab.texts(css(".refusal, .toast")).join("").replace(" ×", "")
}

test "a correction can't hold a length mark, a question mark or a space" {
  tab = open_tab("/")
  tab.click("otto")
  open_correction(tab, "tː")
  for (typed, reason) in [("t̪ː", has_length_mark), ("?", has_question_mark), ("t s", has_space)] {
    enter(tab, "Symbol", typed)
    expect reasons(tab) == reason and tab.is_disabled("Undo")
  }
}

test "an arrangement's name may hold what a symbol can't, and a reason goes at the next key" {
  tab = open_at("thunder", "Older")
  rename_to(tab, "*tː ?")
  expect arrangements(tab) == "*tː ?, Newer"
  tab.click("Newer")
  open_correction(tab, "d")
  enter(tab, "Symbol", "*tː ?")
  expect reasons(tab) == has_length_mark
  tab.type("Symbol", "t ?")
  expect reasons(tab) == ""
  tab.press("enter")
  expect reasons(tab) == has_question_mark
}

test "a cell refuses a length mark, and keeps its symbol" {
  tab = open_tab("/")
  tab.click("otto")
  tab.press_in("Row 2, Voiceless", "end")
  tab.press("ː")
  expect reasons(tab) == has_length_mark and tab.value("Row 2, Voiceless") == "t"
  expect headline(tab) == "[okto] → [otːo]" and tab.is_disabled("Undo")
}

test "a space that's typed in a cell isn't dropped before it turns out to be inside" {
  tab = open_tab("/")
  tab.type("Row 2, Voiceless", "t s")
  expect reasons(tab) == has_space and tab.value("Row 2, Voiceless") == "t"
}

test "a length mark that was saved in a cell stays until that cell is edited" {
  tab = open_with_saved_cell(2, :voiceless, "tː")
  tab.click("otto")
  tab.click("Row 2, Voiceless")
  tab.type("Row 2, Voiced", "D")
  tab.reload()
  expect tab.value("Row 2, Voiceless") == "tː" and headline(tab) == "[oktːo] → [otːːo]"
  tab.press_in("Row 2, Voiceless", "end")
  tab.press("backspace")
  expect headline(tab) == "[okto] → [otːo]"
  tab.click("Undo")
  expect tab.value("Row 2, Voiceless") == "tː"
}

test "an unknown sound can't be named ?" {
  tab = open_tab("/")
  move_nose(tab, 560, 690)
  tab.type("Playhead", "660")
  saved = find_saved(tab)
  tab.type("Symbol for this sound", "?")
  tab.click("Add to the table")
  expect reasons(tab) == has_question_mark and find_saved(tab) == saved
}

fn paste_over(tab: BrowserTab, field: Str, text: Str) {
  tab.press_in(field, "ctrl+a")
  tab.paste(field, text)
}

test "a cell takes a pasted symbol whole or not at all, and trims any space" {
  tab = open_tab("/")
  for pasted in ["ⁿd̪̤͡z̪̤ʷʱ", "abcdefghi"] {
    paste_over(tab, "Row 2, Voiced", pasted)
    expect headline(tab) == "[θunre] → [θunⁿd̪̤͡z̪̤ʷʱre]"
    expect tab.value("Row 2, Voiced") == "ⁿd̪̤͡z̪̤ʷʱ"
  }

  expect reasons(tab) == too_long
  tab.type("Row 22, Voiced", "o\u{a0}")
  tab.click("bon")
  expect headline(tab) == "[bon] → [bõ]" and tab.value("Row 22, Voiced") == "o"
}

// What's pasted, and the symbol that it gives or the reason for its refusal.
const answers: List<(Text, Text)> = [
  ("\u{3000}ɖ\u{200b} ", "ɖ"),
  ("ʔˑ", "ʔˑ"),
  ("ɔ̃".repeat(8), "ɔ̃".repeat(8)),
  ("𝼊".repeat(8), "𝼊".repeat(8)),
  ("ɔ̃".repeat(9), too_long),
  ("ːt", has_length_mark),
  ("t?s", has_question_mark),
  ("t\u{a0}s", has_space),
  ("t\u{200b}s", has_space),
]

test "a correction, a cell and “Add to the table” give the same answer to the same text" {
  set_time_limit(120s)
  way = [Way.correction, :cell, :naming][each(0..3)]
  tab = open_with_saved_cell(2, :voiced, "")
  for (pasted, answer) in answers {
    if way == :correction { tab.click("Correct the symbol") }
    field = match way {
      :correction => "Symbol"
      :naming => "Symbol for this sound"
      else => "Row 2, Voiced"
    }

    paste_over(tab, field, pasted)
    tab.press("enter")
    if tab.is_enabled("Undo") {
      expect sounds(tab) == "θ u n {answer} r e" and reasons(tab) == ""
      tab.click("Undo")
    } else {
      expect reasons(tab) == answer and tab.value("Row 2, Voiced") == ""
      tab.press("escape")
      wait(5s)
    }
  }
}
