test "a price can be written in the usual ways" {
  expect parse_price(each("450000", " $450,000 ", "450k", "$ 450K")) == 450_000
}

test "what isn't plainly a price is refused" {
  for typed in ["", "$", "k", "0", "-5", "45,00", "450.000", "1.5k", "4 50", "9999999999999999k"] {
    expect parse_price(typed) is none
  }
}

test "any price reads back as a form shows it" (price: Price) {
  expect parse_price(price.with_commas()) == price
}
