import test_tabs { css, open_tab }
import ./helpers { headline }

with test_tabs

test "the full office is the same after a look at the example, until another is invented" {
  tab = open_tab("/")
  first = headline(tab)
  tab.click("Small example")
  expect tab.has_text(css(".masthead"), "of 7 workstations")
  tab.click("Full office")
  expect headline(tab) == first
  tab.click("Small example")
  tab.click("Invent another")
  expect tab.has_text(css(".masthead"), "of 240 workstations")
  expect headline(tab) != first
}
