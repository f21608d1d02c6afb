import test_tabs { css }
import ../helpers {
  apply_quote, headline, open_example, open_quotes, quote_text, quotes_button, type_quote,
}

with test_tabs

test "a quote changes the covers and both bills, until the list prices are restored" {
  tab = open_example()
  expect quotes_button(tab) == "Try a quote"
  apply_quote(tab, "Studio Suite", "400")

  // Two seats each cost $190 less, and DES-01 no longer saves $110 by moving to Press Pack.
  expect tab.texts(css("#figures dd")) == ["$2,680", "$1,750", "$400"]
  expect tab.texts(css("#spending-studio_suite")) == ["Studio Suite $400 $800 → $800 2 → 2"]
  expect tab.texts(css("#combinations button"))[2] == "1 Studio Suite $400"
  expect quotes_button(tab) == "Edit 1 quote"
  open_quotes(tab)
  expect quote_text(tab, "Studio Suite") == "400"
  tab.click("Use list prices")
  expect headline(tab) == "Stop paying $1,040 a year"
}

test "a quote may be written with a dollar sign or with zero cents" {
  tab = open_example()
  apply_quote(tab, "Quill", each("$75", "75.00", "$75.00"))
  expect tab.texts(css("#figures dd")) == ["$3,030", "$1,990", "$590"]
  expect tab.texts(css("#quotes-worth b")) == ["$30 less"]
}

test "the form and each refusal say what a quote has to be" {
  tab = open_example()
  open_quotes(tab)
  expect tab.has_text(css("dialog > p"), "whole dollars, from 1 to 9,999")
  for mistake in ["12.50", "$0", "$10,000", "abc"] {
    type_quote(tab, "Quill", mistake)
    tab.click("Apply")
    expect tab.texts(css("dialog .field-error")) == ["This must be whole dollars, from 1 to 9,999."]
    expect tab.texts(css("#figures dd")) == ["$3,060", "$2,020", "$590"]
  }
}

test "a price that makes no sense stops the form, and Cancel forgets all of it" {
  tab = open_example()
  open_quotes(tab)
  type_quote(tab, "Gantry", "500")
  for mistake in ["0", "-5", "12.50", "ten", "10000"] {
    type_quote(tab, "Quill", mistake)
    tab.click("Apply")
    expect tab.count(css("dialog")) == 1
  }

  tab.click(css("dialog button", text: "Cancel"))
  expect headline(tab) == "Stop paying $1,040 a year"
  expect quotes_button(tab) == "Try a quote"
  open_quotes(tab)
  expect quote_text(tab, "Gantry") == ""
}

test "a mistake is marked as it's typed, and a blank isn't one" {
  tab = open_example()
  open_quotes(tab)
  for (text, marked) in [("12.50", 1), (" ", 0), ("$", 1), ("$12", 0)] {
    type_quote(tab, "Quill", text)
    expect tab.count(css("input.mistake")) == marked
  }
}

test "blanking a field takes its quote away, and leaves the others" {
  tab = open_example()
  apply_quote(tab, "Quill", "75")
  apply_quote(tab, "Reel", "300")
  expect quotes_button(tab) == "Edit 2 quotes"
  apply_quote(tab, "Quill", "")
  expect quotes_button(tab) == "Edit 1 quote"
  expect headline(tab) == "Stop paying $1,040 a year"
  expect tab.texts(css("#quotes-worth"))
    == ["With your quotes, the recommended bill is the same as at list prices."]
}
