import test_tabs { css, open_tab }
import ../helpers { choose, choose_period, open_example, status }

with test_tabs

test "each combination has its number of machines and its cheapest cover" {
  tab = open_example()
  expect tab.texts(css("#combinations .count")) == ["2", "1", "1", "1", "1"]
  expect tab.texts(css("#combinations button .cover"))
    == ["Office Suite", "Quill + Podium", "Press Pack", "Quill + Flowline", "Office Suite"]
  expect tab.texts(css("#combinations .price")) == ["$180", "$170", "$480", "$240", "$180"]
  expect tab.attribute(css("#combinations button:last-of-type .used"), "style") == "width: 50%;"
  dots = "#combinations [aria-label='Quill, Podium'] .filled"
  expect [1, 2, 3, 4].map(at => tab.count(css("{dots}:nth-child({at})"))) == [1, 0, 1, 0]
}

test "the combinations follow the period and the other charts" {
  tab = open_example()
  choose(tab, "Design")
  choose_period(tab, 30)
  expect tab.texts(css("#combinations button .cover")) == ["Lumen"]
  tab.click("Unknown 1")
  expect tab.is_visible("No reporting machine is selected.")
}

test "a click selects a combination's machines, and another lets them go" {
  tab = open_example()
  pair = "#combinations [aria-label='Quill, Tally']"
  tab.click(css(pair))
  expect status(tab) == "2 of 7 workstations · saves $260 a year"
  expect tab.texts(css(".filter-chip")) == ["Uses only Quill, Tally"]
  expect tab.count(css("#combinations button")) == 5
  tab.click(css(pair))
  expect status(tab).starts_with("7 of 7")
}

test "a machine that uses nothing has a row of its own, and cancels its only seat" {
  set_time_limit(120s)
  tab = open_tab("/")
  tab.click("Invent another")
  row = css("#combinations button:has([aria-label='Nothing'])")
  expect tab.texts(row) == ["1 No seats $0"]
  tab.click(row)
  expect tab.texts(css(".filter-chip")) == ["Uses nothing"]
  expect tab.texts(css("#workstations tbody button")) == ["SAL-38"]
  tab.click("SAL-38")
  expect tab.texts(css(".recommendation b")) == ["Trim: saves $180 a year."]
  expect tab.texts(css("dialog dd")) == ["Office Suite, $180", "No seats, $0"]
  expect tab.texts(css("#steps li"))
    == ["Apr 1, 2027 Cancel Office Suite Quill, Tally, Podium $180"]
}
