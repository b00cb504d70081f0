import test_tabs { css, open_tab }
import ../helpers { click_at }

with test_tabs

test "each sound has one region, and a new sound's begins at its stage" {
  tab = open_tab("/")
  expect tab.texts(css(".map b")) == ["θ", "u", "n", "r", "e", "d"]

  // The d starts at 379.85 ms at step 67 and at 365 ms at the last, and always ends at 410 ms.
  points = tab.attribute(css(".map polygon:last-child"), "points") else ""
  expect points.starts_with("54.26,67 ") and points.ends_with(" 58.57,67")
  expect points.contains(" 52.14,101 58.57,101 ")
}

test "two sounds with one symbol have a region each" {
  tab = open_tab("/")
  tab.click("oro")
  expect tab.texts(css(".map b")) == ["a", "u", "r", "o", "o"]
}

test "pressing the map moves the blend and the playhead, and hovering doesn't" {
  tab = open_tab("/")
  box = tab.bounding_box(css(".map"))
  click_at(tab, css(".map"), box.width * 0.3, box.height * 0.5)
  tab.point_at(css(".map"), 5.0, 5.0)
  expect tab.value("Blend") == "50" and tab.texts(css(".readout b")) == ["u"]
}

test "dragging across the map scrubs until the pointer is let go" {
  tab = open_tab("/")
  box = tab.bounding_box(css(".map"))
  tab.point_at(css(".map"), box.width * 0.3, box.height * 0.2)
  tab.pointer_down()
  tab.point_at(css(".map"), box.width * 0.8, box.height * 0.5)
  tab.pointer_up()
  expect tab.value("Blend") == "50" and tab.texts(css(".readout b")) == ["e"]
}
