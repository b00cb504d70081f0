// The ways in which a symbol gets into the table, and what they make of what's typed.
import json
import test_tabs { BrowserTab, css, open_blank_tab, open_tab }
import ./helpers { history, sounds, stages }
import ./rules/notebook { Notebook }
import ./rules/symbols { Airflow }

with test_tabs

fn open_with_saved_cell(row: Size, airflow: Airflow, symbol: Str) -> BrowserTab {
  var notebook = Notebook()
  notebook.rows[row - 1].symbols[Int(airflow)] = symbol
  tab = open_blank_tab()
  tab.store(:local, "notebook", json.encode(notebook))
  tab.visit("/")
  tab
}

type Way = correction | cell | naming | saved_work

// Gives a symbol to bon's [o], which is read from row 22, Voiced, and leaves the blend at 40%.
fn respell_bon(way: Way, typed: Str) -> BrowserTab {
  tab = match way {
    :correction | :cell => open_tab("/")
    :naming => open_with_saved_cell(22, :voiced, "")
    :saved_work => open_with_saved_cell(22, :voiced, typed)
  }

  tab.click("bon")
  tab.type("Blend", "40")
  match way {
    :correction => {
      tab.double_click(css(".sound b", text: "o"))
      tab.type("Symbol", typed)
      tab.press("enter")
    }
    :cell => tab.type("Row 22, Voiced", typed)
    :naming => {
      tab.click(css(".sound b", text: "?"))
      tab.type("Symbol for this sound", typed)
      tab.press("enter")
    }
    :saved_work => {}
  }

  tab
}

test "an o with a combining tilde is the table's own õ, however it gets there" {
  tab = respell_bon(Way.all[each(0..Way.all.size)], "o\u{303}")
  expect sounds(tab) == "b \u{f5} n"
  expect stages(tab) == ["[b\u{f5}n] 0–62%", "[b\u{f5}] 63–100%"]
  expect history(tab).last() == "[n] merges into [\u{f5}]"
}

// Marks in either order, a character that stands for another, and a syllable in its parts.
const equivalents: List<(Text, Text)> = [
  ("e\u{303}\u{329}", "\u{1ebd}\u{329}"),
  ("n\u{325}\u{329}\u{301}", "n\u{301}\u{325}\u{329}"),
  ("\u{212b}", "A\u{30a}"),
  ("\u{d55c}", "\u{1112}\u{1161}\u{11ab}"),
]

test "two ways of typing a symbol make one sound, whichever way each gets into the table" {
  set_time_limit(120s)
  way = Way.all[each(0..Way.all.size)]
  (typed, other) = equivalents[each(0..equivalents.size)]
  tab = respell_bon(way, typed)
  tab.type("Row 22, Nasal", other)
  expect tab.texts(css(".stage .range")) == ["0–62%", "63–100%"] and tab.count(css(".sound")) == 3
}
