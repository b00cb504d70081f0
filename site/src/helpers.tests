// What the page tests read back from the page.
import test_tabs { BrowserTab, css }

pub fn sounds(tab: BrowserTab) -> Text { tab.texts(css(".sound b")).join(" ") }

pub fn lengths(tab: BrowserTab) -> Text { tab.texts(css(".sound small")).join(" ") }

pub fn headline(tab: BrowserTab) -> Text { tab.texts(css(".headline h2")).join("") }

pub fn label(tab: BrowserTab, selector: Str) -> Text {
  tab.attribute(css(selector), "aria-label") else ""
}

// Each stage's spelling and range.
pub fn stages(tab: BrowserTab) -> List<Text> {
  (spellings, ranges) = (tab.texts(css(".stage b")), tab.texts(css(".stage .range")))
  List.filled_by(spellings.size, at => "{spellings[at]} {ranges[at]}")
}

// Types the newer times of the word's only nose clip.
pub fn move_nose(tab: BrowserTab, start: Int, end: Int) {
  tab.click(css(".track-nose .clip"))
  for (field, ms) in [("Newer start", start), ("Newer end", end)] {
    tab.type(field, "{ms}")
    tab.press("enter")
  }
}

// Each change's heading, and then its stages with what happened at each.
pub fn history(tab: BrowserTab) -> List<Text> {
  tab.texts(css(".group h3, .stage b, .stage .range, .stage .change"))
}

pub fn whereabouts(tab: BrowserTab) -> Text { tab.texts(css(".blend .whereabouts")).join("") }

// The chosen clip's times in each arrangement.
pub fn times(tab: BrowserTab) -> Text {
  tab.texts(css(".span .name"))
    .map(name => "{tab.value("{name} start")}–{tab.value("{name} end")}")
    .join(" ")
}

pub fn arrangements(tab: BrowserTab) -> Text { tab.texts(css(".era")).join(", ") }

pub fn add_named(tab: BrowserTab, name: Str) {
  tab.click("Add arrangement")
  tab.type("Name", name)
  tab.click("Add")
}

pub fn rename_to(tab: BrowserTab, name: Str) {
  tab.click("Rename arrangement")
  tab.type("Name", name)
  tab.click("Save")
}
