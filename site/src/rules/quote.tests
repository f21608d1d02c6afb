test "every price reads back, however it's written" {
  for price in 1..=9_999 {
    for whole in ["{price}", price.with_commas()] {
      for text in [whole, "${whole}", "$ {whole}", "{whole}.00", "${whole}.00"] {
        expect Quote.read(text)?.price == price
      }
    }
  }
}

test "what's only like a price is refused" {
  text = each(
    "$",
    ".00",
    "$.00",
    "$$75",
    "75$",
    "€75",
    "-$75",
    "$-75",
    "75.",
    "75.0",
    "75.000",
    "75.00.00",
    "1.200",
    "75,00",
    "0,075",
    "1,2,0",
    ",200",
    "1,200,",
    "1 200",
    "1e2",
    "99999999999999999999",
  )
  expect Quote.read(text) is none
}
