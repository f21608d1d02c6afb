// However a price is written, the form takes it as that price, or says why it can't.
import random
import test_tabs { css }
import ./helpers { open_example, open_quotes, type_quote }
import ./rules/catalog { Product }

with test_tabs

data Style { has_sign: Bool, has_commas: Bool, has_cents: Bool }

fn Style.write(self, dollars: Int, cents: Int = 0) -> Text {
  sign = if @has_sign { "$" } else { "" }
  whole = if @has_commas { dollars.with_commas() } else { "{dollars}" }
  if @has_cents or cents > 0 { "{sign}{whole}.{cents.zero_pad(2)}" } else { "{sign}{whole}" }
}

fn each_style() -> Style {
  Style { has_sign: each(false, true), has_commas: each(false, true), has_cents: each(false, true) }
}

test "whole dollars from 1 to 9,999 are saved as that price, in any style" {
  set_time_limit(120s)
  style = each_style()
  var rng = random.new(1)
  edges: List<Int> = [1, 100, 999, 1_000, 9_999]
  prices = edges + List.filled_by(Product.all.size - edges.size, _ => rng.between(1, 9_999))

  tab = open_example()
  open_quotes(tab)
  for at, product in Product.all { type_quote(tab, product.label, style.write(prices[at])) }

  tab.click("Apply")
  expect tab.texts(css("#spending .line small")) == prices.map(price => "${price.with_commas()}")
}

test "any other sum is refused in words that give the limits, and nothing is saved" {
  set_time_limit(120s)
  style = each_style()
  var rng = random.new(2)
  mistakes = [
    style.write(0),
    style.write(10_000),
    style.write(-rng.between(1, 9_999)),
    style.write(rng.between(10_000, 1 << 62)),
    style.write(rng.between(1, 9_999), cents: rng.between(1, 99)),
  ]

  tab = open_example()
  saved = tab.stored(:local, "settings")
  open_quotes(tab)
  type_quote(tab, "All Access", "800")
  for mistake in mistakes {
    product = Product.all[rng.between(1, Product.all.size - 1)]
    type_quote(tab, product.label, mistake)
    tab.click("Apply")
    expect tab.texts(css("dialog .field-error")) == ["This must be whole dollars, from 1 to 9,999."]
    expect tab.stored(:local, "settings") == saved
    type_quote(tab, product.label, "")
  }
}

test "a price may have spaces round it, a plus, leading zeros or another script's digits" {
  entries = [
    " 75 ",
    "\u{a0}75\u{3000}",
    "\u{feff}75",
    "+75",
    "075",
    "0000000000000000000000075",
    "٧٥",
    "７５",
    "७५",
    "\u{200e} 75",
    "7\u{200f}5",
    "\u{61c}75",
    "+1,200",
    "١,٢٠٠",
  ]
  tab = open_example()
  open_quotes(tab)
  for at, product in Product.all { type_quote(tab, product.label, entries[at]) }
  tab.click("Apply")
  expect tab.texts(css("#spending .line small"))
    == List<Text>.filled(12, "$75") + ["$1,200", "$1,200"]
}
