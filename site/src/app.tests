// The page as a whole. Each view has its own tests, and saved_settings.tests and two_tabs.tests
// have those of what the browser keeps.
import test_tabs { css, open_tab }
import ./helpers { choose, choose_period, headline, open_example, open_quotes, type_quote }

with test_tabs

test "the full office is the same after a look at the example, until another is invented" {
  tab = open_tab("/")
  first = headline(tab)
  tab.click("Small example")
  expect tab.has_text(css(".masthead"), "of 7 workstations")
  tab.click("Full office")
  expect headline(tab) == first
  tab.click("Small example")
  tab.click("Invent another")
  expect tab.has_text(css(".masthead"), "of 240 workstations")
  expect headline(tab) != first
}

test "a selection outlasts a change of period" {
  tab = open_example()
  choose(tab, "Design")
  choose_period(tab, 30)
  expect headline(tab) == "Stop paying $330 a year"
}

test "the page fits a phone" {
  tab = open_tab("/")
  tab.resize(360, 800)
  for part in ["html", "#last-use", "#applications", "#departments", "#spending", "#renewals"] {
    expect not tab.overflows_horizontally(css(part))
  }

  open_quotes(tab)
  expect not tab.overflows_horizontally(css(".prices"))
  type_quote(tab, "Quill", "12.50")
  tab.click("Apply")
  expect tab.is_visible(css(".field-error")) and not tab.overflows_horizontally(css(".prices"))
}

test "random clicking and typing breaks nothing" {
  set_time_limit(480s)
  open_example().run_random_steps(80)
}
