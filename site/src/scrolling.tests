// A touch that scrolls the page leaves everything else as it was.
import random
import test_tabs { BrowserTab, css, wait }
import ./helpers { find_saved, open_touch_screen, whereabouts }

with test_tabs

const phone = (390, 800)

fn scrolled(tab: BrowserTab) -> F64 { -tab.bounding_box(css(".page")).y }

// Returns whether the page scrolled.
fn swipe(tab: BrowserTab, target: Str, x: F64, y: F64, dx: F64, dy: F64) -> Bool {
  // The finger needs room to move, so it starts in the middle of the window if it can.
  tab.scroll_by(css("html"), 0.0, tab.bounding_box(target).y + y - 400.0)
  tab.finger_down(target, x, y)
  before = scrolled(tab)
  tab.finger_move(target, x + dx, y + dy)
  tab.finger_up()
  scrolled(tab) != before
}

// The blend, the playhead and the threshold.
fn sliders(tab: BrowserTab) -> List<Text> {
  ["Blend", "Playhead", "Shortest sound"].map(slider => tab.value(slider))
}

const controls: List<Text> = [".map", ".strip", ".ruler input", ".slider input", "#threshold"]

test "an upward swipe from the map, the strip or a slider only scrolls" {
  set_time_limit(120s)
  tab = open_touch_screen(size: phone)
  for control in controls {
    box = tab.bounding_box(css(control))
    expect swipe(tab, css(control), box.width * 0.8, box.height / 2.0, 0.0, -100.0)
    expect sliders(tab) == ["100", "388", "30"] and tab.is_disabled("Undo")
  }

  expect whereabouts(tab) == "Older → Newer 100%" and tab.texts(css(".threshold b")) == ["30 ms"]
  tab.tap("Correct the symbol")
  expect tab.value("Symbol") == "d"
  tab.tap("Cancel")
  tab.tap(css(".sound b", text: "e"))
  expect tab.texts(css(".readout b")) == ["e"]
  width = tab.bounding_box("Shortest sound").width
  expect not swipe(tab, "Shortest sound", 40.0, 8.0, width - 40.0, 0.0)
  expect tab.texts(css(".threshold b")) == ["100 ms"]
}

// Half of the swipes begin on a control that takes drags, and the rest anywhere in a panel. Some
// are as much sideways as up or down.
test "wherever a swipe begins, and whatever its slant, if it scrolls it changes nothing" {
  set_time_limit(120s)
  var source = random.new(u64(each(0..3))), scrolls = 0
  tab = open_touch_screen(size: phone)
  panels = List.filled_by(5, at => ".desk > :nth-child({at + 1})")
  for _ in 0..16 {
    target = css((controls + panels)[source.below(10)])
    box = tab.bounding_box(target)
    (x, y) = (box.width * (0.1 + 0.8 * source.float()), box.height * (0.1 + 0.8 * source.float()))
    (dx, dy) = ([-64.0, -24.0, 0.0, 24.0, 64.0][source.below(5)], [-64.0, 64.0][source.below(2)])
    before = (tab.screen(), find_saved(tab))
    if swipe(tab, target, x, y, dx, dy) {
      scrolls += 1
      expect (tab.screen(), find_saved(tab)) == before
    }
  }

  expect scrolls >= 6
}

test "a scroll doesn't stop the change that's playing, or close a correction, though a tap does" {
  set_time_limit(120s)
  tab = open_touch_screen(size: phone)
  tab.tap("Play the change")
  for control in [".slider input", ".map"] {
    expect swipe(tab, css(control), 40.0, 8.0, 0.0, -60.0) and tab.is_visible("Pause")
  }

  wait(5s)
  tab.tap("Correct the symbol")
  tab.type("Symbol", "ɖ")

  // The last swipe is more sideways than up, and scrolls all the same.
  for (control, dx) in [(".slider input", 0.0), (".strip", 0.0), (".inspector", 150.0)] {
    expect swipe(tab, css(control), 20.0, 8.0, dx, -136.0)
    expect tab.value("Symbol") == "ɖ" and tab.is_focused("Symbol")
  }

  tab.tap(css(".headline"))
  expect tab.count(css("#correction")) == 0 and tab.is_disabled("Undo")
}

test "a tap or a sideways drag does what the mouse does, and the drag does so as it goes" {
  set_time_limit(120s)
  control = css(controls[each(0..controls.size)])
  touched = open_touch_screen(size: phone)
  pointed = open_touch_screen(size: phone, browser: "other")
  box = touched.bounding_box(control)
  (from, to, y) = ((box.width * 0.7).round(), (box.width * 0.4).round(), (box.height / 2.0).round())
  touched.finger_down(control, from, y)
  touched.finger_up()
  pointed.point_at(control, from, y)
  pointed.pointer_down()
  expect touched.screen() == pointed.screen()

  touched.finger_down(control, from, y)
  touched.finger_move(control, to, y)
  pointed.point_at(control, to, y)
  expect touched.screen() == pointed.screen()
}
