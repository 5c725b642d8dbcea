// What the page tests share.
import test_tabs { BrowserTab, css, open_tab }

// Opens the page with the proposal set to today's timing. In a window of this size, a chart draws
// each second 2 pixels wide, starting from 64.
pub fn open_today() -> BrowserTab {
  tab = open_tab("/")
  tab.resize(1180, 900)
  tab.click(css(".presets button", text: "Today"))
  tab
}

pub fn attribute_of(tab: BrowserTab, selector: Str, name: Str) -> Text {
  tab.attribute(css(selector), name) else panic("{selector} has no {name}")
}

pub fn number_of(tab: BrowserTab, selector: Str, name: Str) -> F64 {
  attribute_of(tab, selector, name).to_float() else panic("{selector}'s {name} isn't a number")
}

pub fn text_of(tab: BrowserTab, selector: Str) -> Text { tab.texts(css(selector)).join(" | ") }
