import test_tabs { css, open_tab }

with test_tabs

test "the readout tells a brief stretch and a silence from a sound" {
  tab = open_tab("/")
  tab.type("Playhead", "270")
  expect tab.texts(css(".readout .hint")) == ["At 25 ms, this is too brief to count."]
  tab.type("Playhead", "700")
  expect tab.texts(css(".readout p")) == ["Silence"]
  expect tab.count(css(".breath")) == 0 and tab.count(css(".buzz")) == 0
}
