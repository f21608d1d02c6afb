import test_tabs { css, open_tab, wait }
import ../helpers { apply_quote, choose, choose_period, headline, moves_line, open_example }

with test_tabs

test "at list prices the small example has no moves in any period" {
  tab = open_example()
  for days in [30, 60, 90, 180, 365] {
    choose_period(tab, days)
    expect moves_line(tab) == "Moves replace no purchases."
  }
}

test "the line counts the moves to selected machines, wherever their seats come from" {
  tab = open_example()
  apply_quote(tab, "All Access", "200")
  expect headline(tab) == "Stop paying $570 a year"
  expect moves_line(tab) == "Moves replace 1 purchase and put off $90."
  choose(tab, "Sales")
  expect headline(tab) == "Stop paying $30 a year"
  expect moves_line(tab) == "Moves replace 1 purchase and put off $90."
  choose(tab, "Sales")
  choose(tab, "Engineering")
  expect moves_line(tab) == "Moves replace no purchases."
}

test "the first office's moves follow the period and the selection" {
  set_time_limit(120s)
  tab = open_tab("/")
  expect headline(tab) == "Stop paying $31,260 a year"
  expect moves_line(tab) == "Moves replace 44 purchases and put off $9,060."
  choose_period(tab, 30)
  expect moves_line(tab) == "Moves replace 47 purchases and put off $9,380."
  choose_period(tab, 365)
  expect moves_line(tab) == "Moves replace 26 purchases and put off $4,660."
  choose_period(tab, 90)
  choose(tab, "Finance")
  expect headline(tab) == "Stop paying $2,540 a year"
  expect moves_line(tab) == "Moves replace 1 purchase and put off $150."
}

test "the switch, its line and a sheet's moves fit a phone" {
  set_time_limit(120s)
  tab = open_tab("/")
  tab.resize(320, 800)
  expect tab.is_visible(css("#moves-worth")) and not tab.overflows_horizontally(css("#renewals"))
  tab.type("Search", "DES-12")
  wait(1s)
  tab.click("DES-12")
  expect tab.has_text(css("#steps"), "Move Office Suite from DES-06")
  expect not tab.overflows_horizontally(css("dialog"))
}
