test "every price reads back, however it's written" {
  for price in 1..=9_999 {
    for whole in ["{price}", price.with_commas()] {
      for text in [whole, "${whole}", "$ {whole}", "{whole}.00", "${whole}.00"] {
        expect Quote.read(text)?.price == price
      }
    }
  }
}

test "what's only like a price is refused" {
  text = each(
    "$",
    ".00",
    "$.00",
    "$$75",
    "75$",
    "€75",
    "-$75",
    "$-75",
    "75.",
    "75.0",
    "75.000",
    "75.00.00",
    "1.200",
    "75,00",
    "0,075",
    "1,2,0",
    ",200",
    "1,200,",
    "1 200",
    "1e2",
    "99999999999999999999",
  )
  expect Quote.read(text) is none
}

test "a field takes another tab's quote only if it shows what was saved" {
  (typed, shown) = each(("75", "60"), ("$75.00", "60"), ("80", "80"), ("", ""), ("12.50", "12.50"))
  var field = QuoteField { text: typed, saved: Quote { price: 75 } }
  field.follow(Quote { price: 75 })
  expect field.text == typed
  field.follow(Quote { price: 60 })
  expect field == QuoteField { text: shown, saved: Quote { price: 60 } }
}
