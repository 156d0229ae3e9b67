test "amounts are read as bookkeepers write them" {
  expect parse(each("1234.5", "1,234.50", " $1,234.50 ", "£1234.50", "€1,234.5")) == 1234.50
  expect parse(each("-20", "(20.00)", "-$20", "($20)")) == -20
  expect parse("0") == 0
  expect parse("1,000,000,000,000.00") == 1_000_000_000_000
}

test "an amount that's unclear or too large is refused" {
  expect parse(each("", "-", "n/a", "(20", "--20", "(-20)", "1e3", "1 234", "5.")) is none
  expect parse(each("12,50", "1.500", "1.234,50", ",123", "1234,567")) is none
  expect parse(each("1000000000000.01", "99999999999999999999")) is none
}

test "an amount that's shown reads back" (amount: SignedAmount) {
  expect parse(show(amount)) == amount
}

expect percent_of(199.99, 12.5) == 24.99
expect show_percent(12.5) == "12.5%"
expect show_percent(100) == "100%"

test "a half that's written with a decimal comma isn't read as five hundred" {
  expect parse("0,500") is none
}

test "an amount with commas is accepted only as a report would show it" {
  first = each("", "0", "00", "000", "01", "1", "10", "100", "1000")
  written = "{first},{each("", "5", "50", "000", "500", "5000")}{each("", ",", ",25", ",250")}.00"
  plain = parse(written.replace(",", ""))
  expect parse(written)
    == if plain is some(amount) and show(amount) == written { plain } else { none }
}
