import test_tabs { BrowserTab, css, open_tab }

// Opens the seven machines of offices/example.stet, whose figures the tests work out by hand.
pub fn open_example() -> BrowserTab {
  tab = open_tab("/")
  tab.click("Small example")
  tab
}

pub fn choose_period(tab: BrowserTab, days: Int) {
  tab.click(css("#periods b", text: "{days} days"))
}

pub fn choose_minimum(tab: BrowserTab, label: Str) { tab.click(css("#minimums b", text: label)) }

pub fn apply_quote(tab: BrowserTab, product: Str, text: Str) {
  tab.click(css("#spending header > button"))
  tab.type("Quote for {product}", text)
  tab.click("Apply")
}

pub fn toggle_moves(tab: BrowserTab) { tab.click("Move spare seats") }

pub fn moves_line(tab: BrowserTab) -> Text { tab.texts(css("#moves-worth")).join("") }

pub fn headline(tab: BrowserTab) -> Text { tab.texts(css("#total")).join("") }

// Clicks a department's or an application's row.
pub fn choose(tab: BrowserTab, label: Str) { tab.click(css(".choice b", text: label)) }

pub fn status(tab: BrowserTab) -> Text { tab.texts(css("#selection p")).join("") }
