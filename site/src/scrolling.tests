// A touch that scrolls the page leaves everything else as it was.
import test_tabs { BrowserTab, css, open_blank_tab }
import ./helpers { whereabouts }

with test_tabs

fn open_phone() -> BrowserTab {
  tab = open_blank_tab()
  tab.add_touch_screen()
  tab.resize(390, 800)
  tab.visit("/")
  tab
}

fn scrolled(tab: BrowserTab) -> F64 { -tab.bounding_box(css(".page")).y }

// Returns whether the page scrolled.
fn swipe(tab: BrowserTab, target: Str, x: F64, y: F64, dx: F64, dy: F64) -> Bool {
  tab.finger_down(target, x, y)
  before = scrolled(tab)
  tab.finger_move(target, x + dx, y + dy)
  tab.finger_up()
  scrolled(tab) != before
}

// The blend, the playhead and the threshold.
fn sliders(tab: BrowserTab) -> List<Text> {
  ["Blend", "Playhead", "Shortest sound"].map(slider => tab.value(slider))
}

const controls: List<Text> = [".map", ".strip", ".ruler input", ".slider input", "#threshold"]

test "an upward swipe from the map, the strip or a slider only scrolls" {
  set_time_limit(120s)
  tab = open_phone()
  for control in controls {
    box = tab.bounding_box(css(control))
    expect swipe(tab, css(control), box.width * 0.8, box.height / 2.0, 0.0, -100.0)
    expect sliders(tab) == ["100", "388", "30"] and tab.is_disabled("Undo")
  }

  expect whereabouts(tab) == "Older → Newer 100%" and tab.texts(css(".threshold b")) == ["30 ms"]
  tab.tap("Correct the symbol")
  expect tab.value("Symbol") == "d"
  tab.tap("Cancel")
  tab.tap(css(".sound b", text: "e"))
  expect tab.texts(css(".readout b")) == ["e"]
  width = tab.bounding_box("Shortest sound").width
  expect not swipe(tab, "Shortest sound", 40.0, 8.0, width - 40.0, 0.0)
  expect tab.texts(css(".threshold b")) == ["100 ms"]
}
