// Why comparing two numbers' digits as text compares their amounts.
part of value

proof fn magnitudes_compare(a: Number, b: Number) {
  spec places = a.places_with(b)
  claim (a.magnitude(places) < b.magnitude(places))
    == if a.whole.size != b.whole.size {
      a.whole.size < b.whole.size
    } else if a.whole != b.whole {
      a.whole < b.whole
    } else {
      a.fraction < b.fraction
    }

  a_tail = padded(a.fraction, places)
  b_tail = padded(b.fraction, places)
  a_digits = a.whole.bytes + a_tail
  b_digits = b.whole.bytes + b_tail
  if a.whole.size < b.whole.size {
    longer_is_greater(a_digits, b_digits)
  } else if a.whole.size > b.whole.size {
    longer_is_greater(b_digits, a_digits)
  } else {
    digits_sort_by_value(a_digits, b_digits)

    // The fractions only matter if the whole parts are the same.
    heads_decide_first(a.whole, a_tail, b.whole, b_tail)
    padding_keeps_order(a.fraction, b.fraction, places)
  }
}

proof fn only_zero_has_no_magnitude(number: Number, places: Int) {
  claim if number.is_negative { number.magnitude(places) > 0 }

  digits = number.whole.bytes + padded(number.fraction, places)
  if number.is_negative {
    one_digit_is_enough(digits, if number.whole.size > 0 { 0 } else { number.fraction.size - 1 })
  }
}

proof fn one_digit_is_enough(digits: [u8], at: Int) {
  require 0 <= at < digits.size, digits[at] != '0'
  claim value_of_digits(digits, 10) > 0

  if at < digits.size - 1 { one_digit_is_enough(digits[..digits.size - 1], at) }
}

proof fn longer_is_greater(short: [u8], long: [u8]) {
  require are_digits(short), short.size < long.size, long[0] != '0'
  claim value_of_digits(short, 10) < value_of_digits(long, 10)

  if short.size == 0 {
    one_digit_is_enough(long, 0)
  } else {
    longer_is_greater(short[..short.size - 1], long[..long.size - 1])
  }
}

proof fn digits_sort_by_value(a: [u8], b: [u8]) {
  require are_digits(a), are_digits(b), a.size == b.size
  claim (value_of_digits(a, 10) < value_of_digits(b, 10)) == a.less(b)
  claim (value_of_digits(a, 10) == value_of_digits(b, 10)) == (a == b)

  last = a.size - 1
  if last >= 0 {
    digits_sort_by_value(a[..last], b[..last])
    heads_decide_first(a[..last], [a[last]], b[..last], [b[last]])
  }
}

proof fn heads_decide_first(a: [u8], a_tail: [u8], b: [u8], b_tail: [u8]) {
  require a.size == b.size
  claim (a + a_tail).less(b + b_tail) == if a == b { a_tail.less(b_tail) } else { a.less(b) }

  if a.size > 0 { heads_decide_first(a[1..], a_tail, b[1..], b_tail) }
}

proof fn padding_keeps_order(a: [u8], b: [u8], places: Int) {
  require are_digits(a), are_digits(b), a.last() != '0', b.last() != '0'
  require a.size <= places, b.size <= places
  decreases places
  claim padded(a, places).less(padded(b, places)) == a.less(b)

  if places > 0 {
    a_rest = a[min(1, a.size)..]
    b_rest = b[min(1, b.size)..]
    padding_keeps_order(a_rest, b_rest, places - 1)
    prove padded(a, places)[1..] == padded(a_rest, places - 1)
    prove padded(b, places)[1..] == padded(b_rest, places - 1)
  }
}

proof fn leading_zeros_add_nothing(digits: [u8], count: Int) {
  require 0 <= count <= digits.size, every at in 0..count { digits[at] == '0' }
  claim value_of_digits(digits[count..], 10) == value_of_digits(digits, 10)

  last = digits.size - 1
  if last >= 0 { leading_zeros_add_nothing(digits[..last], min(count, last)) }
}
