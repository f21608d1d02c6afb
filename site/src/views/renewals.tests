import test_tabs { BrowserTab, css, open_tab }
import ../helpers { apply_quote, choose, open_example, status, toggle_moves }

with test_tabs

fn style_of(tab: BrowserTab, selector: Str) -> Text {
  tab.attribute(css(selector), "style") else ""
}

fn rows(tab: BrowserTab) -> List<Text> { tab.texts(css("#renewals tbody tr")) }

// A test's clock starts on March 1, 2027.
test "each date has its own work and saving, and they add up to the headline" {
  tab = open_example()
  expect rows(tab) == [
    "Today – 1 Flowline – $0 $150 −$150 −$150",
    "Apr 1, 2027 – – – $360 $360 $0 −$150",
    "May 1, 2027 1 All Access 1 Quill, 1 Podium – $990 $170 $820 $670",
    "Jun 1, 2027 1 Quill 1 Office Suite – $180 $270 −$90 $580",
    "Jul 1, 2027 1 Studio Suite 1 Press Pack – $1,180 $1,070 $110 $690",
    "Aug 1, 2027 1 Tally – – $110 $0 $110 $800",
    "Oct 1, 2027 1 Gantry – – $240 $0 $240 $1,040",
  ]

  toggle_moves(tab)
  expect rows(tab) == [
    "Today – 1 Flowline $0 $150 −$150 −$150",
    "Apr 1, 2027 – – $360 $360 $0 −$150",
    "May 1, 2027 1 All Access 1 Quill, 1 Podium $990 $170 $820 $670",
    "Jun 1, 2027 1 Quill 1 Office Suite $180 $270 −$90 $580",
    "Jul 1, 2027 1 Studio Suite 1 Press Pack $1,180 $1,070 $110 $690",
    "Aug 1, 2027 1 Tally – $110 $0 $110 $800",
    "Oct 1, 2027 1 Gantry – $240 $0 $240 $1,040",
  ]
}

test "the staircase is flat until a seat renews, and dips below zero when a bundle is bought early" {
  tab = open_example()
  choose(tab, "Finance")
  expect tab.texts(css(".stair")) == ["$0", "−$90", "$20", "$260"]

  // The scale runs from −$90 to $260, and October 1 is day 214 of 396.
  expect tab.texts(css(".months span"))[6] == "Oct"
  expect style_of(tab, ".months span:nth-child(7)") == "left: 54%;"
  expect style_of(tab, ".zero") == "bottom: 25.7%;"
  expect style_of(tab, ".stair:nth-child(3) .total") == "bottom: 0%; height: 25.7%;"
  expect style_of(tab, ".stair:last-child") == "left: 54%; right: 0%;"
  expect style_of(tab, ".stair:last-child .total") == "bottom: 25.7%; height: 74.3%;"
  expect style_of(tab, ".stair:last-child .change") == "bottom: 31.4%; height: 68.6%;"
}

test "an empty selection has no renewals" {
  tab = open_example()
  choose(tab, "Sales")
  tab.click("Unknown 0")
  expect tab.is_visible("Nothing is selected, so nothing renews.")
  expect tab.count(css(".stair")) == 0
}

test "a move is counted once on its day if either machine is selected, and money follows renewal" {
  set_time_limit(120s)
  tab = open_example()
  apply_quote(tab, "All Access", "200")
  expect rows(tab)[2..4] == [
    "May 1, 2027 1 All Access 1 Podium 1 Quill $200 $80 $120 −$80",
    "Jun 1, 2027 1 Quill 1 Office Suite – $180 $270 −$90 −$170",
  ]

  choose(tab, "Sales")
  expect rows(tab)[1..] == [
    "May 1, 2027 1 All Access 1 Podium 1 Quill $200 $80 $120 $120",
    "Jun 1, 2027 – – Start paying for 1 Quill $0 $90 −$90 $30",
  ]

  choose(tab, "Sales")
  choose(tab, "Engineering")
  expect rows(tab) == [
    "Today – 1 All Access – $0 $200 −$200 −$200",
    "May 1, 2027 – – 1 Quill $0 $0 $0 −$200",
    "Jun 1, 2027 – – Stop paying for 1 Quill $90 $0 $90 −$110",
  ]
  expect tab.texts(css(".stair")) == ["−$200", "−$200", "−$110"]
}

// The cells of that date's row, under each of those headings.
fn cells(tab: BrowserTab, date: Str, headings: [Str]) -> List<Text> {
  row = rows(tab).find_where(text => text.starts_with(date)) else panic("there's no such date")
  texts = tab.texts(css("#renewals tbody tr:nth-child({row + 1}) > *"))
  columns = tab.texts(css("#renewals thead th"))
  headings.map(heading => texts[columns.find(heading) else panic("there's no such column")])
}

test "the first office buys nothing today, and saves sooner than with the switch off" {
  set_time_limit(120s)
  tab = open_tab("/")
  expect cells(tab, "Today", ["Buy", "Move", "Saving"]) == ["–", "1 Office Suite, 4 Flowline", "$0"]
  expect cells(tab, "Apr 1, 2027", ["Cancel", "Move", "Saved so far"])
    == ["39 Office Suite", "6 Quill, 3 Tally, 6 Podium", "$1,520"]
  expect cells(tab, "May 1, 2027", ["Saved so far"]) == ["$15,850"]
  expect rows(tab).last()?.ends_with(" $31,260") == true

  toggle_moves(tab)
  expect tab.texts(css("#renewals thead th"))
    == ["Date", "Cancel", "Buy", "If all renew", "Recommended", "Saving", "Saved so far"]
  expect cells(tab, "Today", ["Buy", "Saving"]) == ["1 Office Suite, 4 Flowline", "−$780"]
  expect cells(tab, "May 1, 2027", ["Saved so far"]) == ["$9,090"]
}

test "a department's table has the seats that it gives away and those that it receives" {
  tab = open_tab("/")
  choose(tab, "Finance")
  expect cells(tab, "Today", ["Move"]) == ["2 Flowline"]
  expect cells(tab, "Oct 1, 2027", ["Cancel", "Saving"]) == ["–", "$0"]
}

test "the Move column leaves the savings in view on a phone that's on its side, or a tablet" {
  set_time_limit(120s)
  tab = open_tab("/")
  for width in [769, 844, 1023, 1024] {
    tab.resize(width, 800)
    expect tab.bounding_box(css("#renewals table")).width < tab.bounding_box(css("#renewals")).width
    expect cells(tab, "May 1, 2027", ["Saving", "Saved so far"]) == ["$14,330", "$15,850"]
  }

  expect cells(tab, "May 1, 2027", ["If all renew", "Recommended"]) == ["$26,730", "$12,400"]
}

test "a row says which moved seats the selected machines start or stop paying for" {
  set_time_limit(120s)
  tab = open_tab("/")
  tab.click(css("#departments .legend button:has(.unlicensed)"))
  expect cells(tab, "Today", ["Move"]) == ["1 Office Suite, 4 Flowline"]
  expect cells(tab, "Apr 1, 2027", ["Move", "Saving"])
    == ["1 Quill Start paying for 1 Office Suite", "−$180"]
  expect cells(tab, "Jun 1, 2027", ["Move", "Saving"]) == ["Stop paying for 1 Quill", "$90"]
  expect cells(tab, "Jul 1, 2027", ["Move"]) == ["–"]
  expect cells(tab, "Oct 1, 2027", ["Move", "Saving"]) == ["Start paying for 4 Flowline", "−$600"]
}

test "a seat that moves within the selection changes no payment" {
  set_time_limit(120s)
  tab = open_tab("/")
  expect not rows(tab).any(row => row.contains("paying"))

  choose(tab, "Marketing")
  expect cells(tab, "Dec 1, 2027", ["Cancel", "Move", "Saving"])
    == ["4 Stencil", "Start paying for 4 Lumen, 2 Stencil", "−$480"]
  expect cells(tab, "Feb 1, 2028", ["Move", "Saving"]) == ["Start paying for 5 Reel", "−$1,600"]

  // Its Gantry moved within Marketing.
  expect cells(tab, "Oct 1, 2027", ["Move"]) == ["–"]
}

test "the payments fit a phone, and leave the savings in view on wider screens" {
  set_time_limit(120s)
  tab = open_tab("/")
  choose(tab, "Marketing")
  for width in [320, 360, 769, 1024] {
    tab.resize(width, 800)
    expect tab.has_text(css("#renewals tbody"), "Start paying for 4 Lumen, 2 Stencil")
    expect tab.bounding_box(css("#renewals table")).width < tab.bounding_box(css("#renewals")).width
    if width < 769 {
      expect not tab.overflows_horizontally(css("#renewals table"))
    }
  }
}

test "sorting by saving leaves each date its running total, and the staircase in date order" {
  set_time_limit(120s)
  tab = open_example()
  tab.click(css("#renewals th button", text: "Saving"))
  dates = tab.texts(css("#renewals tbody tr > :first-child"))
  expect dates[..3] == ["Today", "Jun 1, 2027", "Apr 1, 2027"] and dates.last() == "May 1, 2027"
  expect cells(tab, "Jun 1, 2027", ["Saved so far"]) == ["$580"]
  expect cells(tab, "May 1, 2027", ["Saved so far"]) == ["$670"]
  expect tab.texts(css(".stair")) == ["−$150", "−$150", "$670", "$580", "$690", "$800", "$1,040"]
}

test "a move between two selected machines is counted once, and changes no payment" {
  tab = open_example()
  apply_quote(tab, "All Access", "200")
  choose(tab, "Sales")
  choose(tab, "Engineering")
  expect status(tab) == "3 of 7 workstations · costs $80 more a year"
  expect cells(tab, "May 1, 2027", ["Move"]) == ["1 Quill"]
  expect cells(tab, "Jun 1, 2027", ["Move", "Saving"]) == ["–", "$0"]
}
