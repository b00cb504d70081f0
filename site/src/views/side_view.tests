import test_tabs { BrowserTab, css, open_tab }

with test_tabs

fn path(tab: BrowserTab, selector: Str) -> Text { tab.attribute(css(selector), "d") else "" }

test "scrubbing from the n to the d shuts the nose, while the tongue tip stays on the ridge" {
  tab = open_tab("/")
  tab.type("Playhead", "345")
  expect tab.texts(css(".readout b")) == ["n"] and tab.count(css(".nasal")) == 1
  expect tab.texts(css(".pose")) == ["Tongue tip closed · Nose open · Voice on"]
  expect path(tab, ".tongue").contains("121.0 176.0")
    and path(tab, ".velum").contains("276.0 168.0")

  tab.type("Playhead", "388")
  expect tab.texts(css(".readout b")) == ["d"] and tab.count(css(".nasal")) == 0
  expect path(tab, ".tongue").contains("121.0 176.0")
    and path(tab, ".velum").contains("305.0 152.0")
  expect path(tab, ".oral").ends_with("173.0 171.5")
}

test "the picture shows a hidden gesture too" {
  tab = open_tab("/")
  tab.click("impar")
  tab.type("Playhead", "240")
  expect tab.texts(css(".readout b")) == ["m"] and tab.count(css(".buzz")) == 1
  expect path(tab, ".tongue").contains("121.0 176.0")
    and path(tab, ".lower-lip").contains("76.0 205.0")
}
