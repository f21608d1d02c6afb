// The page as a whole. Each view has its own tests, and saved_settings.tests and two_tabs.tests
// have those of what the browser keeps.
import test_tabs { css, open_blank_tab, open_tab, wait }
import ./helpers {
  choose, choose_period, download, headline, open_example, open_quotes, status, type_quote,
}

with test_tabs

test "README.md's example runs as it says, on any day" {
  set_time_limit(120s)

  // The clock starts on March 1, 2027. The others are December 31 and a leap day.
  (days_later, third, fifth, seventh) = each(
    (0, "2027-06", "2027-08", "2027-10"),
    (305, "2028-03", "2028-05", "2028-07"),
    (365, "2028-05", "2028-07", "2028-09"),
  )
  tab = open_blank_tab()
  wait(24h * days_later)
  tab.visit("/")
  tab.click("Small example")
  expect headline(tab) == "Stop paying $1,040 a year"
  choose(tab, "Finance")
  expect status(tab) == "2 of 7 workstations · saves $260 a year"
  tab.click("FIN-02")
  expect tab.is_visible("Trim: saves $240 a year.")
  expect tab.texts(css("#launches li")).last() == "Gantry 91 days ago"
  tab.click("Close")
  expect download(tab).rows
      .map(it => "{it.date} {it.action} {it.product} {it.workstation} {it.saving}")
    == [
      "{third}-01 Buy Office Suite FIN-01 -180",
      "{third}-01 Cancel Quill FIN-01 90",
      "{fifth}-01 Cancel Tally FIN-01 110",
      "{seventh}-01 Cancel Gantry FIN-02 240",
    ]
}

test "the full office is the same after a look at the example, until another is invented" {
  tab = open_tab("/")
  first = headline(tab)
  tab.click("Small example")
  expect tab.has_text(css(".masthead"), "of 7 workstations")
  tab.click("Full office")
  expect headline(tab) == first
  tab.click("Small example")
  tab.click("Invent another")
  expect tab.has_text(css(".masthead"), "of 240 workstations")
  expect headline(tab) != first
}

test "a selection outlasts a change of period" {
  tab = open_example()
  choose(tab, "Design")
  choose_period(tab, 30)
  expect headline(tab) == "Stop paying $330 a year"
}

test "the page fits a phone" {
  tab = open_tab("/")
  tab.resize(360, 800)
  for part in ["html", "#last-use", "#applications", "#departments", "#spending", "#renewals"] {
    expect not tab.overflows_horizontally(css(part))
  }

  open_quotes(tab)
  expect not tab.overflows_horizontally(css(".prices"))
  type_quote(tab, "Quill", "12.50")
  tab.click("Apply")
  expect tab.is_visible(css(".field-error")) and not tab.overflows_horizontally(css(".prices"))
}

test "random clicking and typing breaks nothing" {
  set_time_limit(480s)
  open_example().run_random_steps(80)
}
