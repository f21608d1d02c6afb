import test_tabs { BrowserTab, css, open_tab }
import ../helpers {
  apply_quote, choose, choose_period, headline, open_example, quotes_button, status,
  use_list_prices,
}

with test_tabs

test "the headline adds up the example, and leaves the unknown machine's seat alone" {
  tab = open_example()
  expect headline(tab) == "Stop paying $1,040 a year"
  expect tab.texts(css("#figures dd")) == ["$3,060", "$2,020", "$590"]
  expect tab.is_visible("Left on 1 unknown machine")
}

test "each period's button shows the saving that choosing it gives" {
  tab = open_example()
  expect tab.texts(css("#periods small")) == ["$1,410", "$1,190", "$1,040", "$690", "$370"]
  choose_period(tab, 180)
  expect headline(tab) == "Stop paying $690 a year"
  expect tab.texts(css("#periods [aria-pressed=true] b")) == ["180 days"]
}

// The recommended bill, and how it compares with list prices, if the summary says.
fn comparison(tab: BrowserTab) -> Text {
  (tab.texts(css("#figures dd"))[1..2] + tab.texts(css("#quotes-worth"))).join(". ")
}

const lead = "With your quotes, the recommended bill is"

test "the summary says what the quotes are worth, for as long as any is saved" {
  set_time_limit(120s)
  tab = open_tab("/")
  apply_quote(tab, "All Access", "$800")
  expect headline(tab) == "Stop paying $26,920 a year"
  expect comparison(tab) == "$86,420. {lead} $790 less than at list prices."
  apply_quote(tab, "All Access", "$1,200")
  expect headline(tab) == "Stop paying $36,490 a year"
  expect comparison(tab) == "$87,650. {lead} $440 more than at list prices."
  tab.reload()
  expect comparison(tab) == "$87,650. {lead} $440 more than at list prices."
  expect quotes_button(tab) == "Edit 1 quote"
  use_list_prices(tab)
  expect comparison(tab) == "$87,210"
}

test "a quote for a product that nobody keeps leaves the recommended bill the same" {
  tab = open_example()
  apply_quote(tab, "All Access", "800")
  expect headline(tab) == "Stop paying $850 a year"
  expect comparison(tab) == "$2,020. {lead} the same as at list prices."
}

test "the comparison is for the machines that are selected, and goes if there are none" {
  tab = open_example()
  apply_quote(tab, "Office Suite", "210")
  expect comparison(tab) == "$2,090. {lead} $70 more than at list prices."

  // At list prices, Keep would select SAL-01 without FIN-01. Each would have an Office Suite.
  tab.click("Keep 2")
  expect tab.texts(css("#workstations tbody button")) == ["SAL-01", "FIN-01"]
  expect comparison(tab) == "$410. {lead} $50 more than at list prices."
  choose(tab, "Design")
  expect status(tab).starts_with("0 of 7")
  expect comparison(tab) == "$0"
}

test "the charts stay where they are when a brush takes the comparison away" {
  tab = open_example()

  // In a wide window, the choices beside the figures set the height.
  tab.resize(each(768, 1280), 800)
  apply_quote(tab, "Office Suite", "210")
  height = tab.bounding_box(css(".headline")).height
  tab.type("Start of range", "10")
  tab.type("End of range", "11")
  expect comparison(tab) == "$0"
  expect tab.bounding_box(css(".headline")).height == height
}
