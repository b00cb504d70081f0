// What the page tests share: ways to open the page, to read it back, to work it, and to reach its
// saved work.
import json
import test_tabs { BrowserTab, css, open_blank_tab, open_tab }
import ./rules/notebook { Notebook }

pub const nose = ".track-nose .clip"

pub fn open_at(word: Str, arrangement: Str) -> BrowserTab {
  tab = open_tab("/")
  click_each(tab, [word, arrangement])
  tab
}

pub fn open_with_saved(text: Str) -> BrowserTab {
  tab = open_blank_tab()
  put_saved(tab, text)
  tab.visit("/")
  tab
}

pub fn open_touch_screen(size: (Int, Int)? = none, browser: Str = "tab") -> BrowserTab {
  tab = open_blank_tab(browser: browser)
  tab.add_touch_screen()
  if size is some((width, height)) { tab.resize(width, height) }
  tab.visit("/")
  tab
}

pub fn says(tab: BrowserTab, words: Str) -> Bool { tab.has_text(css("body"), words) }

pub fn sounds(tab: BrowserTab) -> Text { tab.texts(css(".sound b")).join(" ") }

pub fn lengths(tab: BrowserTab) -> Text { tab.texts(css(".sound small")).join(" ") }

pub fn headline(tab: BrowserTab) -> Text { tab.texts(css(".headline h2")).join("") }

pub fn open_title(tab: BrowserTab) -> Text {
  tab.texts(css("[role=tab][aria-selected=true]")).join(", ")
}

pub fn label(tab: BrowserTab, selector: Str) -> Text {
  tab.attribute(css(selector), "aria-label") else ""
}

// Each stage's spelling and range.
pub fn stages(tab: BrowserTab) -> List<Text> {
  (spellings, ranges) = (tab.texts(css(".stage b")), tab.texts(css(".stage .range")))
  List.filled_by(spellings.size, at => "{spellings[at]} {ranges[at]}")
}

// Each change's heading, and then its stages with what happened at each.
pub fn history(tab: BrowserTab) -> List<Text> {
  tab.texts(css(".group h3, .stage b, .stage .range, .stage .event"))
}

pub fn whereabouts(tab: BrowserTab) -> Text { tab.texts(css(".blend .whereabouts")).join("") }

// The chosen clip's times in each arrangement.
pub fn times(tab: BrowserTab) -> Text {
  tab.texts(css(".span .name"))
    .map(name => "{tab.value("{name} start")}–{tab.value("{name} end")}")
    .join(" ")
}

// The reason that's given beside a field.
pub fn refusal(tab: BrowserTab) -> Text { tab.texts(css(".refusal")).join("") }

pub fn is_correcting(tab: BrowserTab) -> Bool { tab.count(css("#correction input")) == 1 }

pub fn arrangements(tab: BrowserTab) -> Text { tab.texts(css(".arrangement")).join(", ") }

pub fn click_each(tab: BrowserTab, targets: [Str]) {
  for target in targets { tab.click(target) }
}

pub fn click_at(tab: BrowserTab, target: Str, x: F64, y: F64) {
  tab.point_at(target, x, y)
  tab.pointer_down()
  tab.pointer_up()
}

pub fn enter(tab: BrowserTab, field: Str, typed: Str) {
  tab.type(field, typed)
  tab.press("enter")
}

pub fn lay_out_word(tab: BrowserTab, typed: Str) {
  tab.click("New word")
  tab.type("Older pronunciation", typed)
  tab.click("Lay it out")
}

pub fn open_description(tab: BrowserTab) { click_each(tab, ["More", "Edit title and note"]) }

pub fn open_correction(tab: BrowserTab, shown: Str) {
  tab.double_click(css(".sound b", text: shown))
}

pub fn add_named(tab: BrowserTab, name: Str) {
  tab.click("Add arrangement")
  tab.type("Name", name)
  tab.click("Add")
}

pub fn rename_to(tab: BrowserTab, name: Str) {
  tab.click("Rename arrangement")
  tab.type("Name", name)
  tab.click("Save")
}

// Types the newer times of the word's only nose clip.
pub fn move_nose(tab: BrowserTab, start: Int, end: Int) {
  tab.click(css(nose))
  enter(tab, "Newer start", "{start}")
  enter(tab, "Newer end", "{end}")
}

// Presses the mouse and moves it sideways, without letting go.
pub fn hold_and_move(tab: BrowserTab, target: Str, from_x: F64, to_x: F64, y: F64) {
  tab.point_at(target, from_x, y)
  tab.pointer_down()
  for x in [(from_x + to_x) / 2.0, to_x] { tab.point_at(target, x, y) }
}

// Drags whichever of a track's clips is at `from_ms`, without letting go.
pub fn drag_clip(tab: BrowserTab, track: Str, from_ms: F64, to_ms: F64) {
  lane = css(".lane.track-{track}")
  width = tab.bounding_box(lane).width
  hold_and_move(tab, lane, width * from_ms / 700.0, width * to_ms / 700.0, 22.0)
}

// The page saved this when a word had just two arrangements. It has the eight examples of that
// time, a word amla whose nose shuts earlier in Newer, a B in place of b, and a threshold of 45.
pub const before_chains: Str = embed "samples/notebook-before-chains.json"

// This is none until the page has saved something.
pub fn find_saved(tab: BrowserTab) -> Text? { tab.stored(:local, "notebook") }

pub fn saved_text(tab: BrowserTab) -> Text { find_saved(tab) else panic("nothing was saved") }

pub fn saved_notebook(tab: BrowserTab) -> Notebook {
  json.try_decode<Notebook>(saved_text(tab)) else panic("what's saved can't be read")
}

// The page takes this for another tab's save. A tab that's frozen doesn't hear of it.
pub fn put_saved(tab: BrowserTab, text: Str, is_heard: Bool = true) {
  tab.store(:local, "notebook", text, is_heard: is_heard)
}

pub fn replace_in_saved(tab: BrowserTab, was: Str, now: Str, is_heard: Bool = true) {
  saved = saved_text(tab)
  expect saved.contains(was)
  put_saved(tab, saved.replace(was, now), is_heard: is_heard)
}
