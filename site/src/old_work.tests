// Notebooks that earlier versions of the page saved still open.
import json
import test_tabs { css }
import ./helpers {
  before_chains, click_each, headline, open_with_saved, saved_notebook, saved_text, sounds, stages,
}
import ./rules/gestures { Gesture }
import ./rules/notebook { Notebook }
import ./rules/word { Clip, Ms, Span }

with test_tabs

// This is how the page saved a notebook when the threshold went down to 5 ms.
fn old_notebook(threshold: Int) -> Text {
  `{"words":[{"title":"mine","note":"My note.","clips":[`
    + `{"gesture":"lips_closed","older":{"start":0,"end":10},"newer":{"start":0,"end":9}}]}],`
    + `"open":0,"rows":[{"patterns":[{"only":"lips_closed"},"anything","anything","anything"],`
    + `"symbols":["P","b","m","m̥"]}],"threshold":`
    + "{threshold}}"
}

test "a notebook that was saved with a threshold under 10 opens whole, at 10" {
  tab = open_with_saved(old_notebook(each(5, 9)))
  expect tab.texts(css(".threshold b")) == ["10 ms"] and tab.value("Shortest sound") == "10"
  expect tab.is_visible("mine") and tab.is_visible("My note.")
  expect stages(tab) == ["[P] 0%", "[] 1–100%"] and tab.count(css(".unread-work")) == 0
  tab.type("Shortest sound", "11")
  expect saved_notebook(tab) == json.decode_saved<Notebook>(old_notebook(11))
}

test "a notebook from before there were chains opens whole, and stays so once it's saved again" {
  tab = open_with_saved(before_chains)
  for _ in 0..2 {
    expect tab.texts(css("[role=tab]"))
      == ["thunder", "impar", "bon", "empty", "otto", "oro", "vida", "film", "amla"]
    expect tab.value("Shortest sound") == "45" and tab.count(css(".unread-work")) == 0
    expect stages(tab) == ["[amla] 0–89%", "[amBla] 90–100%"]
    for word in ["bon", "amla"] { tab.click(word) }
    tab.reload()
  }

  words = json.decode_saved<Notebook>(saved_text(tab)).words
  old_words = json.parse(before_chains)
  for at, word in words {
    was = old_words.at("words").item(at)
    expect word.arrangements == ["Older", "Newer"] and word.note == was.at("note").text()
    var clips = List<Clip>()
    for clip in was.at("clips").items() {
      spans = ["older", "newer"].map(field => {
        Span {
          start: Ms(clip.at(field).at("start").int()),
          end: Ms(clip.at(field).at("end").int()),
        }
      })

      clips.push(Clip { gesture: clip.at("gesture").decode<Gesture>(), spans })
    }

    expect word.clips == clips
  }

  click_each(tab, ["More", "Add a fresh example", "cambra"])
  expect headline(tab) == "[kamera] → [kamra] → [kamBra]"
}

test "a symbol that was saved with spaces round it is trimmed, and one of only joiners is blank" {
  for (saved, heard) in [(" D\t", "D"), ("\u{a0}D ", "D"), (" \u{200d} \u{200c}", "?")] {
    var notebook = Notebook()
    notebook.rows[1].symbols[1] = saved
    expect sounds(open_with_saved(json.encode(notebook))) == "θ u n {heard} r e"
  }
}
