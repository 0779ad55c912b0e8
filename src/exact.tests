fn number(text: Str) -> Exact { read(text) else panic("that's a number") }

fn ratio(top: Int, bottom: Int) -> Exact { whole(top).over(whole(bottom)) else panic("bottom > 0") }

test "reads decimals as tables write them" {
  expect number("1,234.50").equals(ratio(2469, 2))
  expect number("-0.5").equals(ratio(-1, 2))
  expect number("007").equals(whole(7))
  expect number("-0").equals(whole(0))
}

test "refuses what it might misread" {
  text = each("", "-", "--1", "+1", "1.", ".5", "1,5", "0,125", "1234,567", "1.234,5", "1e3", "5%")
  expect read(text) is none
}

test "tells apart figures that a float can't" {
  expect number("0.3").is_below(number("0.30000000000000000000000001"))
  expect number("9007199254740992").is_below(number("9007199254740993"))
  expect number("0.3").minus(number("0.1")).equals(number("0.2"))
}

test "rounds halves away from zero" {
  expect number("2.5").to_fixed(0) == "3"
  expect number("-2.5").to_fixed(0) == "-3"
  expect number("1.005").to_fixed(2) == "1.01"
  expect number("999999.96").to_fixed(1) == "1,000,000.0"
  expect number("-0.04").to_fixed(1) == "0.0"
}

test "the working is cut off, and never rounded up" {
  expect ratio(2, 3).percent_working() == "66.666666…%"
  expect number("0.9999999").working() == "0.999999…"
  expect number("-0.0000001").working() == "-0.000000…"
  expect number("1200.500").working() == "1,200.5"
  expect whole(100).working() == "100"
}

test "what's written reads back the same" (thousandths: Int) {
  value = ratio(thousandths, 1000)
  expect number(value.to_fixed(3)).equals(value)
}

test "a sum is exact, and its denominator stays short" {
  expect sum([]).equals(whole(0))
  expect sum([ratio(1, 3), number("-0.25"), whole(2), ratio(1, 6)]).equals(number("2.25"))
  total = sum(List.filled_by(3000, at => number(["1", "0.1", "0.01"][at % 3])))
  expect total.equals(whole(1110))
  expect total.denominator.decimal() == "1000"
}
