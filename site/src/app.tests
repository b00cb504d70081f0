import json
import test_tabs { css, open_tab }
import ./helpers {
  before_chains, click_each, enter, headline, lay_out_word, lengths, open_with_saved,
  replace_in_saved, saved_notebook, saved_text, sounds, stages,
}
import ./rules/gestures { Gesture }
import ./rules/notebook { Notebook }
import ./rules/word { Clip, Ms, Span }

with test_tabs

test "the page opens on thunder, with its clips and the length of each sound" {
  tab = open_tab("/")
  expect sounds(tab) == "θ u n d r e"
  expect lengths(tab) == "110 95 75 45 90 130"
  expect tab.count(css(".clip")) == 8 and tab.count(css(".brief")) == 1
  expect tab.texts(css(".track-tip .clip")) == ["on teeth", "closed", "trilled"]
}

test "the threshold decides which stretches are sounds, and is remembered" {
  tab = open_tab("/")
  tab.type("Shortest sound", "25")
  expect sounds(tab) == "θ u ũ n d r e" and tab.count(css(".brief")) == 0
  tab.type("Shortest sound", "46")
  tab.reload()
  expect sounds(tab) == "θ u n r e" and tab.count(css(".brief")) == 2
}

test "the shortest sound is 10 ms, at which a [psp] that slides far only loses its first p" {
  tab = open_tab("/")
  tab.press_in("Shortest sound", "home")
  expect tab.value("Shortest sound") == "10"
  lay_out_word(tab, "psp")
  for at, times in [[600, 610, 0, 9], [610, 620, 10, 20], [620, 630, 20, 30]] {
    tab.press_in(css("#clip-{at}"), "enter")
    for index, field in ["Older start", "Older end", "Newer start", "Newer end"] {
      enter(tab, field, "{times[index]}")
    }
  }

  expect stages(tab) == ["[psp] 0%", "[sp] 1–100%"]
  expect tab.texts(css(".change")) == ["[p] is lost"]
}

test "a gesture that's made but not heard is marked" {
  tab = open_tab("/")
  tab.click("impar")
  expect sounds(tab) == "i m p a r"
  expect tab.attribute(css(".unheard"), "aria-label") == "Tongue tip closed, 170 to 280 ms, hidden"
}

test "a saved threshold that's out of range never reaches the transcription" {
  tab = open_tab("/")
  tab.type("Shortest sound", "25")
  replace_in_saved(tab, `"threshold":25`, `"threshold":0`)
  tab.reload()
  expect tab.value("Shortest sound") == "30" and sounds(tab) == "θ u n d r e"
}

// This is how the page saved a notebook when the threshold went down to 5 ms.
fn old_notebook(threshold: Int) -> Text {
  `{"words":[{"title":"mine","note":"My note.","clips":[`
    + `{"gesture":"lips_closed","older":{"start":0,"end":10},"newer":{"start":0,"end":9}}]}],`
    + `"open":0,"rows":[{"patterns":[{"only":"lips_closed"},"anything","anything","anything"],`
    + `"symbols":["P","b","m","m̥"]}],"threshold":`
    + "{threshold}}"
}

test "a notebook that was saved with a threshold under 10 opens whole, at 10" {
  tab = open_with_saved(old_notebook(each(5, 9)))
  expect tab.texts(css(".threshold b")) == ["10 ms"] and tab.value("Shortest sound") == "10"
  expect tab.is_visible("mine") and tab.is_visible("My note.")
  expect stages(tab) == ["[P] 0%", "[] 1–100%"] and tab.count(css(".unread-work")) == 0
  tab.type("Shortest sound", "11")
  expect saved_notebook(tab) == json.decode_saved<Notebook>(old_notebook(11))
}

test "a notebook from before there were chains opens whole, and stays so once it's saved again" {
  tab = open_with_saved(before_chains)
  for _ in 0..2 {
    expect tab.texts(css("[role=tab]"))
      == ["thunder", "impar", "bon", "empty", "otto", "oro", "vida", "film", "amla"]
    expect tab.value("Shortest sound") == "45" and tab.count(css(".unread-work")) == 0
    expect stages(tab) == ["[amla] 0–89%", "[amBla] 90–100%"]
    for word in ["bon", "amla"] { tab.click(word) }
    tab.reload()
  }

  words = json.decode_saved<Notebook>(saved_text(tab)).words
  old_words = json.parse(before_chains)
  for at, word in words {
    was = old_words.at("words").item(at)
    expect word.arrangements == ["Older", "Newer"] and word.note == was.at("note").text()
    var clips = List<Clip>()
    for clip in was.at("clips").items() {
      spans = ["older", "newer"].map(era => {
        Span { start: Ms(clip.at(era).at("start").int()), end: Ms(clip.at(era).at("end").int()) }
      })

      clips.push(Clip { gesture: clip.at("gesture").decode<Gesture>(), spans })
    }

    expect word.clips == clips
  }

  click_each(tab, ["More", "Add a fresh example", "cambra"])
  expect headline(tab) == "[kamera] → [kamra] → [kamBra]"
}

test "no run of random steps breaks the page" {
  set_time_limit(120s)
  tab = open_tab("/")
  tab.run_random_steps(40)
  expect tab.count(css(".stage")) > 0
}
