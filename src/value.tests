fn number(text: Str) -> Number { Number.parse(text) else panic("the tests only pass numbers") }

fn in_hundredths(amount: Int) -> Number {
  sign = if amount < 0 { "-" } else { "" }
  number("{sign}{(amount.abs() / 100).zero_pad(2)}.{(amount.abs() % 100).zero_pad(2)}")
}

test "numbers compare by their amounts" (a: i16, b: i16) {
  expect in_hundredths(a).is_less(in_hundredths(b)) == (a < b)
  expect (in_hundredths(a) == in_hundredths(b)) == (a == b)
}

test "long numbers stay exact" {
  expect number("99999999999999999999998").is_less(number("99999999999999999999999"))
  expect number("0.1").is_less(number("0.10000000000000000000001"))
}

test "zero has no sign" { expect number("-0.0") == number("0") }

test "other words aren't numbers" {
  expect Number.parse(each("", "-", ".", "--1", "1.2.3", "330-335", "c.330", "1e3")) is none
}

test "values match by amount, or else by their text in any case" {
  expect Value.bare(".50").matches(Value.bare("0.5"))
  expect Value.bare("Coin").matches(Value.quoted("coin"))
  expect Value.quoted("2027.10").matches(Value.bare("2027.10"))
  expect not Value.quoted("2027.10").matches(Value.bare("2027.1"))
  expect not Value.bare("coin").matches(Value.bare("coins"))
}
