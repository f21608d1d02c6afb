import test_tabs { css }
import ../helpers { choose_period, headline, open_example }

with test_tabs

test "the headline adds up the example, and leaves the unknown machine's seat alone" {
  tab = open_example()
  expect headline(tab) == "Stop paying $1,040 a year"
  expect tab.texts(css("#figures dd")) == ["$3,060", "$2,020", "$590"]
  expect tab.is_visible("Left on 1 unknown machine")
}

test "each period's button shows the saving that choosing it gives" {
  tab = open_example()
  expect tab.texts(css("#periods small")) == ["$1,410", "$1,190", "$1,040", "$690", "$370"]
  choose_period(tab, 180)
  expect headline(tab) == "Stop paying $690 a year"
  expect tab.texts(css("#periods [aria-pressed=true] b")) == ["180 days"]
}
