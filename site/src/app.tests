import test_tabs { css, open_tab }
import ./helpers {
  apply_quote, choose, choose_period, headline, open_example, open_quotes, type_quote,
}

with test_tabs

test "the full office is the same after a look at the example, until another is invented" {
  tab = open_tab("/")
  first = headline(tab)
  tab.click("Small example")
  expect tab.has_text(css(".masthead"), "of 7 workstations")
  tab.click("Full office")
  expect headline(tab) == first
  tab.click("Small example")
  tab.click("Invent another")
  expect tab.has_text(css(".masthead"), "of 240 workstations")
  expect headline(tab) != first
}

test "the office, the period and the quotes outlast a reload" {
  tab = open_example()
  choose_period(tab, 30)
  apply_quote(tab, "Gantry", "300")
  tab.reload()
  expect headline(tab) == "Stop paying $1,470 a year"
}

test "a selection outlasts a change of period" {
  tab = open_example()
  choose(tab, "Design")
  choose_period(tab, 30)
  expect headline(tab) == "Stop paying $330 a year"
}

test "settings that can't be read give the first office" {
  tab = open_tab("/")
  first = headline(tab)
  tab.store(:local, "settings", `{"seed": 7, "period": "fortnight"}`)
  tab.reload()
  expect headline(tab) == first
}

test "a saved quote is used only if it's a price that the form would take" {
  set_time_limit(120s)
  tab = open_tab("/")
  first = headline(tab)
  apply_quote(tab, "Gantry", "777")
  saved = tab.stored(:local, "settings") else panic("nothing was saved")
  (quote, is_used) = each((0, false), (1, true), (9_999, true), (10_000, false))
  tab.store(:local, "settings", saved.replace("777", "{quote}"))
  tab.reload()
  expect tab.is_visible("Edit 1 quote") == is_used
  expect (headline(tab) != first) == is_used
}

test "the page fits a phone" {
  tab = open_tab("/")
  tab.resize(360, 800)
  for part in ["html", "#last-use", "#applications", "#departments", "#spending", "#renewals"] {
    expect not tab.overflows_horizontally(css(part))
  }

  open_quotes(tab)
  expect not tab.overflows_horizontally(css(".prices"))
  type_quote(tab, "Quill", "12.50")
  tab.click("Apply")
  expect tab.is_visible(css(".field-error")) and not tab.overflows_horizontally(css(".prices"))
}

test "two tabs keep each other's settings" {
  first = open_example()
  second = open_tab("/")
  open_quotes(first)
  type_quote(first, "Gantry", "300")
  choose_period(second, 30)
  first.click("Apply")
  expect [headline(first), headline(second)].all(text => text == "Stop paying $1,470 a year")
}

test "random clicking and typing breaks nothing" {
  set_time_limit(120s)
  open_example().run_random_steps(80)
}
