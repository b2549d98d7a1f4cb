test "amounts have a decimal comma" {
  expect parse("1234,50") == 1234.5 and parse("-0,000001") == -0.000001 and parse("007") == 7
  expect parse("") == 0 and parse("1,500000000") == 1.5
}

test "anything that would have to be guessed at or rounded is refused" {
  text = each("1.50", "1.234,50", "1,2,3", ",5", "5,", "-", "--1", "+1", " 1", "1e3", "0,0000001")
  expect parse(text) is none
  expect parse("9223372036855") is none
}

test "an amount is written with at least two places" {
  expect format(0) == "0,00" and format(1200) == "1200,00" and format(-0.5) == "-0,50"
  expect format(1.205) == "1,205" and format(0.000001) == "0,000001"
}

test "what's written reads back the same" (amount: Amount) {
  expect parse(format(amount)) == amount
}

test "sums are exact, or else refused" {
  expect added([0.1, 5], [0.2, -7]) is some(sums) and sums == [0.3, -2]
  expect added([0, 9_000_000_000_000], [0, 9_000_000_000_000]) is none
}

test "a total is written just as an amount is" (amount: Amount) {
  expect format_total(amount.units) == format(amount)
}

test "a total may be larger than any amount" {
  expect format_total(18_000_000_000_000_000_001) == "18000000000000,000001"
  expect format_total(-18_000_000_000_000_500_000) == "-18000000000000,50"
}
