test "a price is pesos with up to two places" {
  expect read_price("14") == 1400
  expect read_price("14.5") == 1450
  expect read_price("$14.05") == 1405
  expect read_price("0") == 0
  expect read_price("999999999.99") == 99_999_999_999
}

test "text that isn't plain pesos isn't a price" {
  text = each("", "$", "-1", "+1", "1.", ".5", "1.005", "1.000", "1e3", "1,50", "$$1", "1 0")
  expect read_price(text) is none
}

test "a price that's too large is refused" {
  expect read_price(each("1000000000", "99999999999999999999999")) is none
}

test "money is shown in pesos" {
  expect show(0) == "$0.00"
  expect show(5) == "$0.05"
  expect show(123_456_789) == "$1,234,567.89"
}

test "a price reads back as it's shown" (price: Price) {
  expect read_price(show(price).replace(",", "")) == price
}
