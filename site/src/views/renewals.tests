import test_tabs { BrowserTab, css }
import ../helpers { choose, open_example }

with test_tabs

fn style_of(tab: BrowserTab, selector: Str) -> Text {
  tab.attribute(css(selector), "style") else ""
}

// A test's clock starts on March 1, 2027.
test "each date has its own work and saving, and they add up to the headline" {
  tab = open_example()
  expect tab.texts(css("#renewals tbody tr")) == [
    "Today – 1 Flowline $0 $150 −$150 −$150",
    "Apr 1, 2027 – – $360 $360 $0 −$150",
    "May 1, 2027 1 All Access 1 Quill, 1 Podium $990 $170 $820 $670",
    "Jun 1, 2027 1 Quill 1 Office Suite $180 $270 −$90 $580",
    "Jul 1, 2027 1 Studio Suite 1 Press Pack $1,180 $1,070 $110 $690",
    "Aug 1, 2027 1 Tally – $110 $0 $110 $800",
    "Oct 1, 2027 1 Gantry – $240 $0 $240 $1,040",
  ]
}

test "the staircase is flat until a seat renews, and dips below zero when a bundle is bought early" {
  tab = open_example()
  choose(tab, "Finance")
  expect tab.texts(css(".stair")) == ["$0", "−$90", "$20", "$260"]

  // The scale runs from −$90 to $260, and October 1 is day 214 of 396.
  expect tab.texts(css(".months span"))[6] == "Oct"
  expect style_of(tab, ".months span:nth-child(7)") == "left: 54%;"
  expect style_of(tab, ".zero") == "bottom: 25.7%;"
  expect style_of(tab, ".stair:nth-child(3) .total") == "bottom: 0%; height: 25.7%;"
  expect style_of(tab, ".stair:last-child") == "left: 54%; right: 0%;"
  expect style_of(tab, ".stair:last-child .total") == "bottom: 25.7%; height: 74.3%;"
  expect style_of(tab, ".stair:last-child .change") == "bottom: 31.4%; height: 68.6%;"
}

test "an empty selection has no renewals" {
  tab = open_example()
  choose(tab, "Sales")
  tab.click("Unknown 0")
  expect tab.is_visible("Nothing is selected, so nothing renews.")
  expect tab.count(css(".stair")) == 0
}
