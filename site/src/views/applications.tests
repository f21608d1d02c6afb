import test_tabs { css, open_tab }
import ../helpers { choose, choose_period, open_example, status }

with test_tabs

const figures = "#applications .figure"

test "each application's use is counted against its installs, for the chosen period" {
  tab = open_example()
  expect tab.texts(css(figures)).join(", ")
    == "5 of 5, 3 of 3, 2 of 2, 1 of 1, 0 of 1, 1 of 3, 1 of 1, 0 of 3"
  choose_period(tab, 180)
  expect tab.texts(css(figures)).join(", ")
    == "5 of 5, 3 of 3, 2 of 2, 1 of 1, 1 of 1, 1 of 3, 1 of 1, 1 of 3"
}

test "an install on a silent machine is drawn as unknown, and not as idle" {
  tab = open_example()
  reel = "#applications .choice:last-child"
  widths =
    ["used", "idle", "unknown"].map(part => tab.attribute(css("{reel} .{part}"), "style") else "")
  expect widths == ["width: 0%;", "width: 40%;", "width: 20%;"]
}

test "choosing an application selects its machines, and leaves the others on show" {
  tab = open_example()
  before = tab.texts(css(figures))
  choose(tab, "Reel")
  expect status(tab) == "3 of 7 workstations · saves $930 a year"
  expect tab.texts(css(figures)) == before
  choose(tab, "Design")
  expect tab.texts(css(figures))[5..] == ["1 of 2", "1 of 1", "0 of 2"]
  tab.click("Remove Reel")
  expect tab.count(css("#applications [aria-pressed=true]")) == 0
}

test "under a brush, each row names what it counts" {
  tab = open_example()
  tab.type("Start of range", "7")
  expect tab.texts(css(figures))
    == ["None", "None", "None", "None", "1 idle", "1 idle", "None", "2 idle"]
  choose_period(tab, 180)
  expect tab.texts(css(figures))
    == ["None", "None", "None", "None", "1 used", "1 idle", "None", "1 used, 1 idle"]
  tab.click("Remove Unused for 91+ days")
  expect tab.texts(css(figures)).last() == "1 of 3"
}

test "a brush's longest counts fit a phone, and leave the rows and their bars as large" {
  set_time_limit(120s)
  tab = open_tab("/")
  tab.resize(360, 800)
  parts = css("#applications :is(.choice, .track)")
  before = tab.bounding_boxes(parts).map(box => (box.width, box.height))
  tab.type("End of range", "11")
  expect tab.texts(css(figures))[1] == "165 used, 18 idle"
  expect tab.bounding_boxes(parts).map(box => (box.width, box.height)) == before
  for part in ["html", "#applications", figures] {
    expect not tab.overflows_horizontally(css(part))
  }
}
