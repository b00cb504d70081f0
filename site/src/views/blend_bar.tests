import test_tabs { BrowserTab, css, open_tab, wait }
import ../helpers { move_nose, sounds }

with test_tabs

test "Pause stops the change where it is" {
  tab = open_tab("/")
  tab.click("Play the change")
  wait(1s)
  tab.click("Pause")
  reached = tab.value("Blend")
  wait(5s)
  expect tab.value("Blend") == reached and sounds(tab) == "θ u n r e"
}

test "the change plays from older to newer, until the blend is taken over" {
  tab = open_tab("/")
  tab.click("Play the change")
  wait(1s)
  expect sounds(tab) == "θ u n r e"
  wait(4s)
  expect sounds(tab) == "θ u n d r e" and tab.value("Blend") == "100"
  tab.click("Play the change")
  tab.type("Blend", "66")
  wait(5s)
  expect sounds(tab) == "θ u n r e" and tab.value("Blend") == "66"
}

// The labels that show over the slider, none of which may be cut.
fn band_labels(tab: BrowserTab) -> List<Text> {
  var shown = List<Text>()
  for at, spelling in tab.texts(css(".band i")) {
    stage = ".band span:nth-child({at + 1})"
    (room, box) = (tab.bounding_box(css(stage)), tab.bounding_box(css("{stage} i")))
    if box.y >= room.y + room.height { continue }
    expect box.y == room.y and room.x <= box.x and box.x + box.width <= room.x + room.width
    shown.push(spelling)
  }

  shown
}

test "a stage's label over the slider is shown whole, or left out" {
  tab = open_tab("/")
  tab.click("bon")
  expect band_labels(tab) == ["bon", "boõn", "boõ", "bõ"]
  tab.click("thunder")
  tab.type("Shortest sound", "45")
  expect band_labels(tab) == ["θunre"]
  tab.type("Shortest sound", "30")
  move_nose(tab, 0, 50)
  tab.resize(390, 800)
  expect band_labels(tab).size < tab.count(css(".band i"))
  tab.click("bon")
  expect band_labels(tab).has("boõn")
}
