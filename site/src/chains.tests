// How the whole page reads and edits a word that goes through several changes.
import test_tabs { BrowserTab, css, open_tab, wait }
import ./helpers {
  add_named, click_at, click_each, drag_clip, headline, history, label, nose, rename_to, sounds,
  times, whereabouts,
}

with test_tabs

fn open_cambra() -> BrowserTab {
  tab = open_tab("/")
  tab.click("cambra")
  tab
}

test "cambra spells each arrangement, and lists the stages of each change" {
  tab = open_cambra()
  expect headline(tab) == "[kamera] → [kamra] → [kambra]"
  expect history(tab).join(" ")
    == "Latin → Early Romance [kamera] 0–62% [kamra] 63–100% [e] is hidden "
      + "Early Romance → Catalan [kamra] 0–59% [kambra] 60–100% [b] appears"
}

test "the buttons, the slider and the stages all go through the whole chain" {
  tab = open_cambra()
  tab.click("Catalan")
  expect whereabouts(tab) == "Early Romance → Catalan 100%" and sounds(tab) == "k a m b r a"
  tab.click(css(".stage", showing: "[b] appears"))
  expect whereabouts(tab) == "Early Romance → Catalan 60%" and tab.value("Blend") == "160"
  expect tab.texts(css(".stage[aria-current=true] .range")) == ["60–100%"]
  tab.click("Back 1%")
  expect whereabouts(tab) == "Early Romance → Catalan 59%" and sounds(tab) == "k a m r a"
  tab.type("Blend", "99")
  expect tab.count(css(".arrangement[aria-pressed=true]")) == 0
  tab.click("Forward 1%")
  expect whereabouts(tab) == "Latin → Early Romance 100%"
  expect tab.texts(css(".arrangement[aria-pressed=true]")) == ["Early Romance"]
  expect tab.texts(css(".stage[aria-current=true] .range")) == ["63–100%", "0–59%"]
  tab.click("Forward 1%")
  expect whereabouts(tab) == "Early Romance → Catalan 1%"
}

test "the change plays through every arrangement, and stops at the end of a shorter word" {
  set_time_limit(120s)
  tab = open_cambra()
  tab.click("Play the change")
  wait(1s)
  expect sounds(tab) == "k a m e r a"
  wait(4s)
  expect sounds(tab) == "k a m r a" and tab.is_visible("Pause")
  wait(4s)
  expect whereabouts(tab) == "Early Romance → Catalan 100%" and not tab.is_visible("Pause")
  tab.click("Play the change")
  wait(5s)
  tab.click("bon")
  wait(1s)
  expect whereabouts(tab) == "Older → Newer 100%" and not tab.is_visible("Pause")
  tab.click("cambra")
  expect tab.value("Blend").to_int() is some(step) and 120 <= step <= 130
}

test "the map follows each sound through the whole chain, and marks the arrangements" {
  tab = open_cambra()
  expect tab.texts(css(".map b")) == ["k", "a", "m", "e", "r", "a", "b"]
  expect tab.texts(css(".axis span")) == ["Latin", "Early Romance", "Catalan"]

  // The b starts at 310 ms at step 160, and ends at 340 ms.
  points = tab.attribute(css(".map polygon:last-child"), "points") else ""
  expect points.starts_with("44.29,160 ") and points.contains(" 41.43,201 48.57,201 ")
  (box, divider) = (tab.bounding_box(css(".map")), tab.bounding_box(css(".divider")))
  expect (divider.y - box.y - box.height / 2.0).abs() < 1.0
  click_at(tab, css(".map"), box.width * 0.46, box.height * 180.5 / 201.0)
  expect whereabouts(tab) == "Early Romance → Catalan 80%" and tab.texts(css(".readout b")) == ["b"]
}

// The times of the nose's dashed outlines.
fn outlines(tab: BrowserTab) -> List<Text> {
  lane = tab.bounding_box(css(".lane.track-nose"))
  List.filled_by(tab.count(css(".track-nose .outline")), at => {
    box = tab.bounding_box(css(".track-nose .outline:nth-of-type({at + 1})"))
    [box.x, box.x + box.width].map(x => ((x - lane.x) / lane.width * 700.0).to_fixed(0)).join("–")
  })
}

test "the outlines are the ends of the change in view" {
  tab = open_cambra()
  for (step, expected) in [
    ("0", "220–340"),
    ("50", "220–320 220–340"),
    ("100", "220–320"),
    ("101", "220–340 220–290"),
    ("200", "220–340"),
  ] {
    tab.type("Blend", step)
    expect outlines(tab).join(" ") == expected
  }
}

test "a move is inherited up to the first arrangement that differed, and typed times aren't" {
  tab = open_cambra()
  tab.click("Early Romance")
  tab.press_in(css(".track-lips .clip"), "right")
  expect times(tab) == "220–320 225–345 225–345"
  tab.press_in(css(nose), "right")
  expect times(tab) == "220–320 225–345 220–290"
  tab.click(css(".track-back .clip"))
  tab.type("Early Romance end", "140")
  tab.click("Latin")
  tab.press_in(css(".track-back .clip"), "right")
  expect times(tab) == "45–135 40–140 40–130"
}

test "a run of keys keeps the heirs that it began with, and picks up no more" {
  tab = open_cambra()
  tab.click(css(".track-back .clip"))
  tab.type("Catalan end", "135")
  tab.click("Latin")
  for _ in 0..2 { tab.press_in(css(".track-back .clip"), "shift+right") }
  expect times(tab) == "40–140 40–140 40–135"
}

test "a drag is inherited too, and is refused partway through a change" {
  tab = open_cambra()
  for (step, expected) in [("150", "220–320 220–340 220–340"), ("100", "220–320 290–410 290–410")] {
    tab.type("Blend", step)
    drag_clip(tab, "lips", 280.0, 350.0)
    tab.pointer_up()
    expect times(tab) == expected
  }

  expect tab.has_text(css(".toast"), "Choose Early Romance or Catalan to change its clips.")
}

test "an added clip is in the later arrangements, and Match previous changes just one" {
  tab = open_cambra()
  tab.click("Early Romance")
  tab.type("Playhead", "650")
  tab.click("Add to Nose")
  tab.click("Nose open")
  expect times(tab) == "650–650 600–700 600–700"
  expect tab.count(css(".span button")) == 2 and tab.is_disabled("Match previous for Catalan")
  tab.click("Match previous for Early Romance")
  expect times(tab) == "650–650 650–650 600–700"
  tab.click("Delete clip")
  tab.click("Catalan")
  expect label(tab, nose) == "Nose open, 220 to 290 ms"
}

test "cambra is offered as a fresh example" {
  tab = open_tab("/")
  click_each(tab, ["More", "Add a fresh example"])
  tab.click(css("[role=menuitem]", text: "cambra"))
  expect headline(tab) == "[kamera] → [kamra] → [kambra]" and tab.count(css("[role=tab]")) == 10
}

test "six arrangements with the widest names fit the page, on a phone too" {
  set_time_limit(120s)
  tab = open_tab("/")
  names = ["A", "B", "C", "D", "E", "F"].map(letter => "{"W".repeat(19)}{letter}")
  for (was, name) in [("Older", names[0]), ("Newer", names[1])] {
    tab.click(was)
    rename_to(tab, name)
  }

  for name in names[2..] { add_named(tab, name) }
  tab.click(css(nose))
  for width in [320, 390, 1280] {
    tab.resize(width, 800)
    for part in ["html", ".blend", ".inspector", ".axis", ".panel:has(.stages)"] {
      expect not tab.overflows_horizontally(css(part))
    }

    expect tab.bounding_box(css(".span:last-child .name")).width > 70.0

    // The names beside the map keep clear of each other.
    for at in 1..6 {
      above = tab.bounding_box(css(".axis span:nth-child({at})"))
      expect above.y + above.height <= tab.bounding_box(css(".axis span:nth-child({at + 1})")).y
    }
  }
}

test "no run of random steps breaks the page, from the end of the longest chain" {
  set_time_limit(120s)
  tab = open_cambra()
  tab.click("Catalan")
  for name in ["Fourth", "Fifth", "Sixth"] { add_named(tab, name) }
  tab.click(css(nose))
  tab.run_random_steps(40)
  expect tab.count(css(".stage")) > 0
}
