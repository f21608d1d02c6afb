// The smallest saving worth a change, as the whole page follows it.
import test_tabs { BrowserTab, css, open_tab }
import ./helpers {
  apply_quote, choose, choose_minimum, choose_period, download, headline, open_example,
  toggle_moves,
}

with test_tabs

fn example_at_60_days(minimum: Str) -> BrowserTab {
  tab = open_example()
  choose_period(tab, 60)
  choose_minimum(tab, minimum)
  tab
}

fn listed(tab: BrowserTab, name: Str) -> Text {
  tab.texts(css("#workstations tbody tr")).filter(row => row.starts_with(name)).join(", ")
}

test "a minimum takes a small change out of the summary, the periods and the download" {
  tab = example_at_60_days("Any")
  expect headline(tab) == "Stop paying $1,190 a year"
  expect download(tab).rows.size == 9
  choose_minimum(tab, "$25")
  expect headline(tab) == "Stop paying $1,170 a year"
  expect tab.texts(css("#figures dd")) == ["$3,060", "$1,890", "$590"]
  expect tab.texts(css("#periods small")) == ["$1,390", "$1,170", "$1,020", "$670", "$350"]
  rows = download(tab).rows
  expect rows.size == 6 and rows.all(row => row.workstation != "FIN-01")
}

test "an unlicensed machine still gets its seat under the largest minimum" {
  tab = open_example()
  choose_minimum(tab, "$100")
  expect listed(tab, "ENG-01")
    == "ENG-01 Eli Haddad Engineering Unlicensed Quill Quill + Flowline −$150"
}

test "a quote that saves exactly the minimum is worth a change, and a dollar more isn't" {
  tab = example_at_60_days("$25")
  apply_quote(tab, "Office Suite", "175")
  expect listed(tab, "FIN-01")
    == "FIN-01 Fay Lindqvist Finance Switch Quill + Tally Office Suite $25"
  expect headline(tab) == "Stop paying $1,195 a year"
  expect tab.has_text(css("#quotes-worth"), "is $35 less than at list prices.")
  apply_quote(tab, "Office Suite", "176")
  expect listed(tab, "FIN-01") == "FIN-01 Fay Lindqvist Finance Keep Quill + Tally Office Suite $0"
  expect headline(tab) == "Stop paying $1,170 a year"
  expect tab.has_text(css("#quotes-worth"), "is $8 less than at list prices.")
}

test "a discount raises the bill if it makes a change too small" {
  tab = example_at_60_days("$100")
  apply_quote(tab, "Studio Suite", "570")
  expect listed(tab, "DES-01") == "DES-01 Chen Wu Design Keep Studio Suite Press Pack $0"
  expect headline(tab) == "Stop paying $1,060 a year"
  expect tab.has_text(css("#quotes-worth"), "is $70 more than at list prices.")
}

test "a department of the first office follows each minimum" {
  set_time_limit(120s)
  tab = open_tab("/")
  choose(tab, "Operations")
  for (minimum, saving) in [
    ("Any", "$3,950"), ("$25", "$3,900"), ("$50", "$3,820"), ("$100", "$3,460"),
  ] {
    choose_minimum(tab, minimum)
    expect headline(tab) == "Stop paying {saving} a year"
  }

  expect tab.texts(css("#departments .legend button"))
    == ["Trim 4", "Switch 9", "Unlicensed 0", "Keep 22", "Unknown 1"]
  toggle_moves(tab)
  expect download(tab).rows.size == 36
}

test "the choice is under the period, and fits a phone" {
  tab = open_example()
  tab.resize(each(320, 768, 1280), 800)
  choose_minimum(tab, "$100")
  periods = tab.bounding_box(css("#periods"))
  expect tab.bounding_box(css("#minimums")).y > periods.y + periods.height
  for part in ["html", ".headline", "#minimums"] {
    expect not tab.overflows_horizontally(css(part))
  }
}
