import test_tabs { BrowserTab, css, open_blank_tab }
import ../helpers { choose, choose_period, open_example, status }
import ../rules/age { Age }
import ../state/office { Period }

with test_tabs

// The bands are counted from 0, and a number outside them is outside the chart.
fn point_at_band(tab: BrowserTab, band: Int) {
  width = tab.bounding_box(css("#histogram")).width
  tab.point_at(css("#histogram"), width * (F64(band) + 0.5) / 12.0, 100.0)
}

fn begin_drag(tab: BrowserTab, from: Int, to: Int) {
  point_at_band(tab, from)
  tab.pointer_down()
  point_at_band(tab, to)
}

fn brush(tab: BrowserTab, from: Int, to: Int) {
  begin_drag(tab, from, to)
  tab.pointer_up()
}

fn chips(tab: BrowserTab) -> List<Text> { tab.texts(css(".filter-chip")) }

expect Period.all.all(period => Age.all.any(age => age.last == period.days))

test "the histogram counts the installs of reporting machines, on each side of the period" {
  tab = open_example()
  expect tab.texts(css(".plot")).join(" ") == "4 4 2 1 0 1 1 2 0 1 0 1"
  expect tab.attribute(css(".band:last-child i"), "style") == "height: 25%;"
  expect tab.texts(css(".period-line span")) == ["13 used", "4 idle"]
  expect tab.count(css(".plot .used")) == 7
  choose_period(tab, 30)
  expect tab.texts(css(".period-line span")) == ["11 used", "6 idle"]
  choose(tab, "Lumen")
  expect tab.texts(css(".plot")).join(" ") == "1 0 0 0 0 0 0 0 0 0 0 1"
}

test "a brush selects machines in either direction, and doesn't change their advice" {
  tab = open_example()
  brush(tab, 8, 7)
  expect chips(tab) == ["Last used 91–180 days ago"]
  expect status(tab) == "2 of 7 workstations · saves $350 a year"
  expect tab.texts(css(".plot")).join(" ") == "4 4 2 1 0 1 1 2 0 1 0 1"
  expect (tab.value("Start of range"), tab.value("End of range")) == ("7", "9")
  brush(tab, 9, 12)
  point_at_band(tab, 2)
  expect chips(tab) == ["Unused for 181+ days"]
}

test "a click brushes one band, and a second click lets it go" {
  tab = open_example()
  brush(tab, 11, 11)
  expect chips(tab) == ["Never used"]
  brush(tab, 11, 11)
  expect chips(tab) == []
}

test "Escape during a drag brings the earlier brush back" {
  tab = open_example()
  brush(tab, 0, 0)
  begin_drag(tab, 3, 6)
  expect chips(tab) == ["Last used 8–90 days ago"]
  tab.press("escape")
  point_at_band(tab, 9)
  tab.pointer_up()
  expect chips(tab) == ["Used today"]
}

test "the slider moves the brush, holds at least one band, and follows the chip" {
  tab = open_example()
  tab.type("Start of range", "7")
  expect chips(tab) == ["Unused for 91+ days"]
  expect tab.count(css(".brushed")) == 5
  tab.type("Start of range", "12")
  expect chips(tab) == ["Never used"]
  tab.click("Remove Never used")
  expect (tab.value("Start of range"), tab.value("End of range")) == ("0", "12")
}

test "a finger brushes too" {
  tab = open_blank_tab()
  tab.add_touch_screen()
  tab.visit("/")
  width = tab.bounding_box(css("#histogram")).width
  tab.finger_down(css("#histogram"), width * 0.62, 100.0)
  tab.finger_move(css("#histogram"), width * 0.98, 100.0)
  tab.finger_up()
  expect chips(tab) == ["Unused for 91+ days"]
}

test "a brush across the whole histogram leaves out only the unknown machine" {
  set_time_limit(120s)
  tab = open_example()
  brush(tab, 0, 11)
  expect chips(tab) == ["Any known last use"]
  expect status(tab) == "6 of 7 workstations · saves $1,040 a year"
  expect tab.texts(css("#workstations tbody button")).sorted()
    == ["DES-01", "ENG-01", "FIN-01", "FIN-02", "SAL-01", "SAL-02"]
  expect tab.texts(css("#figures dd")) == ["$2,470", "$1,430", "$0"]
}
