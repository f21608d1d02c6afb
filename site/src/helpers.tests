// The steps and readings that page tests share.
import csv
import test_tabs { BrowserTab, css, open_tab, wait }

// Opens the seven machines of offices/example.stet, whose figures the tests work out by hand.
pub fn open_example() -> BrowserTab {
  tab = open_tab("/")
  tab.click("Small example")
  tab
}

pub fn choose_period(tab: BrowserTab, days: Int) {
  tab.click(css("#periods b", text: "{days} days"))
}

pub fn choose_minimum(tab: BrowserTab, label: Str) { tab.click(css("#minimums b", text: label)) }

pub fn chosen_minimum(tab: BrowserTab) -> Text {
  tab.texts(css("#minimums [aria-pressed=true]")).join(", ")
}

// The button's label changes with the number of quotes, so it's found by its place.
const opens_quotes = "#spending header > button"

pub fn quotes_button(tab: BrowserTab) -> Text { tab.texts(css(opens_quotes)).join("") }

pub fn open_quotes(tab: BrowserTab) { tab.click(css(opens_quotes)) }

// These two need the form to be open.
pub fn type_quote(tab: BrowserTab, product: Str, text: Str) {
  tab.type("Quote for {product}", text)
}

pub fn quote_text(tab: BrowserTab, product: Str) -> Text { tab.value("Quote for {product}") }

pub fn apply_quote(tab: BrowserTab, product: Str, text: Str) {
  open_quotes(tab)
  type_quote(tab, product, text)
  tab.click("Apply")
}

pub fn use_list_prices(tab: BrowserTab) {
  open_quotes(tab)
  tab.click("Use list prices")
}

pub fn toggle_moves(tab: BrowserTab) { tab.click("Move spare seats") }

pub fn moves_line(tab: BrowserTab) -> Text { tab.texts(css("#moves-worth")).join("") }

pub fn headline(tab: BrowserTab) -> Text { tab.texts(css("#total")).join("") }

// Clicks a department's or an application's row.
pub fn choose(tab: BrowserTab, label: Str) { tab.click(css(".choice b", text: label)) }

pub fn status(tab: BrowserTab) -> Text { tab.texts(css("#selection p")).join("") }

pub data Download { file_name: Text, rows: List<DownloadRow> }

// `line` has all of the row's cells, with commas between them.
pub data DownloadRow {
  line: Text,
  date: Text,
  action: Text,
  product: Text,
  workstation: Text,
  saving: Int,
  last_report: Text,
  only_after: Text,
}

pub fn Download.lines(self) -> List<Text> { @rows.map(row => row.line) }

// Downloads the plan, and checks that it has the usual headings and a cell under each.
pub fn download(tab: BrowserTab) -> Download {
  wait(2s)  // Chromium allows only ten downloads in a burst.
  earlier = tab.downloads().size
  tab.click("Download the plan")
  file = tab.downloads().get(earlier) else panic("nothing was downloaded")
  rows = csv.rows(file.text(), ',')
  expect rows[0] == [
    "Date", "Action", "Product", "Workstation", "Owner", "Department", "Saving (USD)",
    "Last report", "Only after",
  ]
  Download { file_name: file.name, rows: rows[1..].map(cells => download_row(cells)) }
}

fn download_row(cells: [Text]) -> DownloadRow {
  [date, action, product, workstation, _, _, saving, last_report, only_after] =
    cells else panic("the row doesn't have nine cells")
  DownloadRow {
    line: cells.join(","),
    date,
    action,
    product,
    workstation,
    saving: saving.to_int() else panic("the saving isn't a number"),
    last_report,
    only_after,
  }
}
