import test_tabs { css, open_tab }
import ../helpers {
  apply_quote, headline, open_example, open_quotes, quote_text, quotes_button, type_quote,
}

with test_tabs

test "a quote changes the covers and both bills, until the list prices are restored" {
  tab = open_example()
  expect quotes_button(tab) == "Try a quote"
  apply_quote(tab, "Studio Suite", "400")

  // Two seats each cost $190 less, and DES-01 no longer saves $110 by moving to Press Pack.
  expect tab.texts(css("#figures dd")) == ["$2,680", "$1,750", "$400"]
  expect tab.texts(css("#spending-studio_suite")) == ["Studio Suite $400 $800 → $800 2 → 2"]
  expect tab.texts(css("#combinations button"))[2] == "1 Studio Suite $400"
  expect quotes_button(tab) == "Edit 1 quote"
  open_quotes(tab)
  expect quote_text(tab, "Studio Suite") == "400"
  tab.click("Use list prices")
  expect headline(tab) == "Stop paying $1,040 a year"
}

test "a quote may be written with a dollar sign or with zero cents" {
  tab = open_example()
  apply_quote(tab, "Quill", each("$75", "75.00", "$75.00"))
  expect tab.texts(css("#figures dd")) == ["$3,030", "$1,990", "$590"]
  expect tab.texts(css("#quotes-worth b")) == ["$30 less"]
}

test "the form and each refusal say what a quote has to be" {
  tab = open_example()
  open_quotes(tab)
  expect tab.has_text(css("dialog > p"), "whole dollars, from 1 to 9,999")
  for mistake in ["12.50", "$0", "$10,000", "abc"] {
    type_quote(tab, "Quill", mistake)
    tab.click("Apply")
    expect tab.texts(css("dialog .field-error")) == ["This must be whole dollars, from 1 to 9,999."]
    expect tab.texts(css("#figures dd")) == ["$3,060", "$2,020", "$590"]
  }
}

test "a price that makes no sense stops the form, and Cancel forgets all of it" {
  tab = open_example()
  open_quotes(tab)
  type_quote(tab, "Gantry", "500")
  for mistake in ["0", "-5", "12.50", "ten", "10000"] {
    type_quote(tab, "Quill", mistake)
    tab.click("Apply")
    expect tab.count(css("dialog")) == 1
  }

  tab.click(css("dialog button", text: "Cancel"))
  expect headline(tab) == "Stop paying $1,040 a year"
  expect quotes_button(tab) == "Try a quote"
  open_quotes(tab)
  expect quote_text(tab, "Gantry") == ""
}

test "applying a quote keeps one that another tab saved while the form was open" {
  first = open_example()
  second = open_tab("/")
  open_quotes(first)
  type_quote(first, "Gantry", "300")
  apply_quote(second, "Studio Suite", "400")
  first.click("Apply")
  expect second.texts(css("#spending-gantry small")) == ["$300"]
  expect second.texts(css("#spending-studio_suite small")) == ["$400"]
}

test "applying a quote keeps one that this tab hasn't heard of yet" {
  tab = open_example()
  open_quotes(tab)
  type_quote(tab, "Gantry", "300")
  settings = tab.stored(:local, "settings") else panic("nothing was saved")
  tab.store(:local, "settings", settings.replace("[]", `[["reel",400]]`), is_heard: false)
  tab.click("Apply")
  expect tab.texts(css("#spending-gantry small")) == ["$300"]
  expect tab.texts(css("#spending-reel small")) == ["$400"]
}

test "a mistake still stops the form after another tab has saved a quote" {
  first = open_example()
  second = open_tab("/")
  open_quotes(first)
  type_quote(first, "Quill", "12.50")
  apply_quote(second, "Reel", "400")
  first.click("Apply")
  expect (quote_text(first, "Quill"), quote_text(first, "Reel")) == ("12.50", "400")
}

test "a mistake stays in its field when another tab saves that very quote" {
  set_time_limit(120s)
  first = open_example()
  second = open_tab("/")
  open_quotes(first)
  type_quote(first, "Quill", "12.50")
  apply_quote(second, "Quill", "60")
  apply_quote(second, "Reel", "300")
  expect (quote_text(first, "Quill"), quote_text(first, "Reel")) == ("12.50", "300")

  first.click("Apply")
  expect first.texts(css("dialog .field-error")) == ["This must be whole dollars, from 1 to 9,999."]
  expect second.texts(css("#spending-quill small")) == ["$60"]

  type_quote(first, "Quill", "70")
  first.click("Apply")
  for tab in [first, second] {
    expect tab.texts(css("#spending-quill small, #spending-reel small")) == ["$70", "$300"]
  }
}

test "another tab's quote for a different product leaves an entry as it's written" {
  set_time_limit(120s)
  first = open_example()
  apply_quote(first, "Quill", "75")
  expect quotes_button(first) == "Edit 1 quote"
  open_quotes(first)
  type_quote(first, "Quill", "$75.00")
  apply_quote(open_tab("/"), "Reel", "300")
  expect (quote_text(first, "Quill"), quote_text(first, "Reel")) == ("$75.00", "300")
}

test "a mistake is marked as it's typed, and a blank isn't one" {
  tab = open_example()
  open_quotes(tab)
  for (text, marked) in [("12.50", 1), (" ", 0), ("$", 1), ("$12", 0)] {
    type_quote(tab, "Quill", text)
    expect tab.count(css("input.mistake")) == marked
  }
}

test "blanking a field takes its quote away, and leaves the others" {
  tab = open_example()
  apply_quote(tab, "Quill", "75")
  apply_quote(tab, "Reel", "300")
  expect quotes_button(tab) == "Edit 2 quotes"
  apply_quote(tab, "Quill", "")
  expect quotes_button(tab) == "Edit 1 quote"
  expect headline(tab) == "Stop paying $1,040 a year"
  expect tab.texts(css("#quotes-worth"))
    == ["With your quotes, the recommended bill is the same as at list prices."]
}
