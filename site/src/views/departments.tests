import test_tabs { css }
import ../helpers { choose, choose_minimum, headline, open_example, status }

with test_tabs

test "each department shows its machines and its saving" {
  tab = open_example()
  expect tab.texts(css("#departments b")) == ["Sales", "Design", "Engineering", "Finance"]
  expect tab.texts(css("#departments .figure")) == ["$820", "$110", "−$150", "$260"]
  expect tab.texts(css("#departments .legend button"))
    == ["Trim 1", "Switch 3", "Unlicensed 1", "Keep 1", "Unknown 1"]
  expect tab.count(css(".squares i")) == 7 and tab.count(css(".squares .switch")) == 3
}

test "departments add up, and a second click or a chip takes one away" {
  tab = open_example()
  choose(tab, "Sales")
  choose(tab, "Engineering")
  expect status(tab) == "3 of 7 workstations · saves $670 a year"
  expect tab.texts(css("#figures dd")) == ["$1,260", "$590", "$0"]
  expect tab.texts(css("#periods small")) == ["$820", "$820", "$670", "$670", "$350"]
  choose(tab, "Sales")
  expect headline(tab) == "Budget $150 more a year"
  tab.click("Remove Engineering")
  expect status(tab) == "7 of 7 workstations · saves $1,040 a year"
}

test "unknown machines save nothing in any period" {
  tab = open_example()
  tab.click("Unknown 1")
  expect headline(tab) == "Nothing to save here"
  expect tab.texts(css("#figures dd")) == ["$590", "$590", "$590"]
  expect tab.texts(css("#periods small")) == ["$0", "$0", "$0", "$0", "$0"]
  expect tab.texts(css("#departments .figure")) == ["$0", "$0", "$0", "$0"]
  expect tab.count(css(".squares .left-out")) == 6
}

test "a selection may be empty, and is cleared by its button or by changing the office" {
  tab = open_example()
  choose(tab, "Sales")
  tab.click("Unknown 0")
  expect headline(tab) == "No workstations match"
  tab.click("Clear all")
  expect headline(tab) == "Stop paying $1,040 a year"
  choose(tab, "Sales")
  tab.click("Full office")
  expect status(tab).starts_with("240 of 240")
}

test "Keep's tip allows for the minimum, while there is one" {
  tab = open_example()
  expect tab.attribute("Keep 1", "data-tip") == "It already has the cheapest cover."
  choose_minimum(tab, "$25")
  expect tab.attribute("Keep 2", "data-tip")
    == "It has the cheapest cover, or a change would save less than $25 a year."
  expect tab.attribute("Trim 1", "data-tip") == "It has seats that it doesn't need."
}
