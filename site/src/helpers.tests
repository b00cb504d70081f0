// What the page tests read back from the page.
import test_tabs { BrowserTab, css }

pub fn sounds(tab: BrowserTab) -> Text { tab.texts(css(".sound b")).join(" ") }

pub fn lengths(tab: BrowserTab) -> Text { tab.texts(css(".sound small")).join(" ") }

pub fn headline(tab: BrowserTab) -> Text { tab.texts(css(".headline h2")).join("") }

pub fn label(tab: BrowserTab, selector: Str) -> Text {
  tab.attribute(css(selector), "aria-label") else ""
}
