import test_tabs { BrowserTab, css, open_tab, wait }
import ../helpers { lengths, move_nose, sounds }

with test_tabs

test "the stages are listed with their ranges and their changes" {
  tab = open_tab("/")
  tab.click("bon")
  expect tab.texts(css(".headline h2")) == ["[bon] → [bõ]"]
  expect tab.texts(css(".stage b")) == ["[bon]", "[boõn]", "[boõ]", "[bõ]"]
  expect tab.texts(css(".stage .range")) == ["0–11%", "12–62%", "63–70%", "71–100%"]
  expect tab.texts(css(".change")) == ["[õ] appears", "[n] merges into [õ]", "[o] merges into [õ]"]
}

test "choosing a stage blends to where it begins" {
  tab = open_tab("/")
  tab.click("impar")
  tab.click(css(".stages li:nth-child(2) button"))
  expect tab.value("Blend") == "28" and sounds(tab) == "i n m p a r"
  expect lengths(tab) == "100 79 30 100 160 90"
  expect tab.texts(css(".stage[aria-current=true] b")) == ["[inmpar]"]
}

test "the threshold moves the stages" {
  tab = open_tab("/")
  tab.type("Shortest sound", "45")
  expect tab.texts(css(".stage .range")) == ["0–99%", "100%"]
  tab.type("Shortest sound", "46")
  expect tab.texts(css(".stage .range")) == ["0–100%"]
  expect tab.has_text(css("main"), "No sound changes yet.")
}

test "the change plays from older to newer, until the blend is taken over" {
  tab = open_tab("/")
  tab.click("Play the change")
  wait(1s)
  expect sounds(tab) == "θ u n r e"
  wait(4s)
  expect sounds(tab) == "θ u n d r e" and tab.value("Blend") == "100"
  tab.click("Play the change")
  tab.type("Blend", "66")
  wait(5s)
  expect sounds(tab) == "θ u n r e" and tab.value("Blend") == "66"
}

fn is_last_stage_in_list(tab: BrowserTab) -> Bool {
  (list, last) = (tab.bounding_box(css(".stages")), tab.bounding_box(css(".stages li:last-child")))
  last.y + last.height <= list.y + list.height
}

test "the last of six stages shows without scrolling the list" {
  tab = open_tab("/")
  tab.resize(1280, 900)
  move_nose(tab, 450, 520)
  expect tab.count(css(".stage")) == 6 and is_last_stage_in_list(tab)
}
