// What one tab keeps after a reload, and how it reads old or damaged settings. A test in which a
// second tab takes part belongs in two_tabs.tests.
import test_tabs { css, open_tab }
import ./helpers {
  apply_quote, choose_minimum, choose_period, chosen_minimum, headline, moves_line, open_example,
  quotes_button, toggle_moves,
}

with test_tabs

test "the office, the period and the quotes outlast a reload" {
  tab = open_example()
  choose_period(tab, 30)
  apply_quote(tab, "Gantry", "300")
  tab.reload()
  expect headline(tab) == "Stop paying $1,470 a year"
}

test "settings that can't be read give the first office" {
  tab = open_tab("/")
  first = headline(tab)
  tab.store(:local, "settings", `{"seed": 7, "period": "fortnight"}`)
  tab.reload()
  expect headline(tab) == first
}

test "a saved quote is used only if it's a price that the form would take" {
  set_time_limit(120s)
  tab = open_tab("/")
  first = headline(tab)
  apply_quote(tab, "Gantry", "777")
  saved = tab.stored(:local, "settings") else panic("nothing was saved")
  (quote, is_used) = each((0, false), (1, true), (9_999, true), (10_000, false))
  tab.store(:local, "settings", saved.replace("777", "{quote}"))
  tab.reload()
  expect tab.is_visible("Edit 1 quote") == is_used
  expect (headline(tab) != first) == is_used
}

test "settings that were saved before there was a switch have it on" {
  tab = open_example()
  toggle_moves(tab)
  earlier =
    `{"is_example":true,"seed":1,"period":"quarter","prices":{"quotes":[["all_access",200]]}}`
  tab.store(:local, "settings", earlier)
  tab.reload()
  expect tab.is_checked("Move spare seats")
  expect moves_line(tab) == "Moves replace 1 purchase and put off $90."
}

test "settings that were saved before there was a minimum have Any, and keep the rest" {
  tab = open_example()
  choose_period(tab, 60)
  choose_minimum(tab, "$100")
  earlier = `{"is_example":true,"seed":3,"period":"month","prices":{"quotes":[["gantry",300]]},"moves_seats":false}`
  tab.store(:local, "settings", earlier)
  tab.reload()
  expect chosen_minimum(tab) == "Any"
  expect headline(tab) == "Stop paying $1,470 a year"
  expect tab.texts(css("#periods [aria-pressed=true] b")) == ["30 days"]
  expect quotes_button(tab) == "Edit 1 quote" and not tab.is_checked("Move spare seats")

  choose_minimum(tab, "$25")
  expect tab.stored(:local, "settings")
    == earlier.replace("false}", `false,"minimum":"dollars_25"}`)
}
