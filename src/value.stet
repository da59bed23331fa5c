// The values of details, as in `year=330..335` or `ruler="Constantine I"`, and how they compare.
part digit_proofs

import unicode

// A decimal number. It's kept as digits, so that numbers of any length compare exactly.
pub type Number { is_negative: Bool, whole: Text, fraction: Text }
  claim are_digits(@whole), are_digits(@fraction)
  // Each amount has only one form.
  claim @whole.bytes.first() != '0', @fraction.bytes.last() != '0'
  claim if @is_negative { @whole.size + @fraction.size > 0 }

spec fn are_digits(text: [u8]) -> Bool {
  every byte in text { '0' <= byte <= '9' }
}

spec fn padded(fraction: [u8], places: Int) -> [u8] {
  fraction + repeated_byte('0', places - fraction.size)
}

spec fn Number.magnitude(self, places: Int) -> Int {
  value_of_digits(@whole.bytes + padded(@fraction, places), 10)
}

// The amount in units of the given decimal place. For example, -1.5 to two places is -150.
spec fn Number.amount(self, places: Int) -> Int {
  if @is_negative { -@magnitude(places) } else { @magnitude(places) }
}

spec fn Number.places_with(self, other: Number) -> Int { max(@fraction.size, other.fraction.size) }

// The exact difference, in units of the last decimal place that either number has.
pub spec fn Number.minus(self, other: Number) -> Int {
  @amount(@places_with(other)) - other.amount(@places_with(other))
}

// Reads a number such as 335, -44, 0.25 or .25.
pub fn Number.parse(text: Str) -> Number? {
  spec units = text.trim_prefix("-").cut('.').0
  spec decimals = text.trim_prefix("-").cut('.').1 else []
  spec sign = if text.starts_with("-") { -1 } else { 1 }
  claim (result is not none) == ((units + decimals).size > 0 and are_digits(units + decimals))
  claim if result is some(number) {
    number.amount(decimals.size) == sign * value_of_digits(units + decimals, 10)
  }

  (before_point, after_point) = text.trim_prefix("-").cut('.')
  all_digits = before_point + (after_point else "")
  if all_digits.is_empty() or not all_digits.bytes.all(byte => byte.is_digit()) { return none }

  whole = before_point.trim_start_chars("0")
  fraction = (after_point else "").trim_end_chars("0")
  prove padded(fraction, decimals.size) == decimals
  prove (units + decimals)[units.size - whole.size..] == whole.bytes + decimals
  proof leading_zeros_add_nothing(units + decimals, units.size - whole.size)

  is_zero = whole.is_empty() and fraction.is_empty()
  prove if is_zero { value_of_digits(units + decimals, 10) == 0 } by {
    leading_zeros_add_nothing(units + decimals, units.size + decimals.size)
  }

  Number { is_negative: text.starts_with("-") and not is_zero, whole, fraction }
}

fn Number.is_nearer_zero(self, other: Number) -> Bool {
  spec places = @places_with(other)
  claim result == (@magnitude(places) < other.magnitude(places))

  proof magnitudes_compare(self, other)
  if @whole.size != other.whole.size { return @whole.size < other.whole.size }
  if @whole != other.whole { return @whole < other.whole }
  @fraction < other.fraction
}

pub fn Number.is_less(self, other: Number) -> Bool {
  claim result == (@minus(other) < 0)

  // Neither number can be a negative zero, so different signs settle it.
  prove if @is_negative != other.is_negative { @is_negative == (@minus(other) < 0) } by {
    only_zero_has_no_magnitude(self, @places_with(other))

    // Either of them may be the negative one.
    only_zero_has_no_magnitude(other, @places_with(other))
  }

  if @is_negative != other.is_negative { return @is_negative }
  if @is_negative { other.is_nearer_zero(self) } else { @is_nearer_zero(other) }
}

pub proof fn equal_amounts_are_one_number(a: Number, b: Number) {
  claim (a == b) == (a.minus(b) == 0)

  prove (a == b) == not (a.is_less(b) or b.is_less(a))
}

// The three may have different numbers of decimal places.
pub proof fn amounts_are_in_order(a: Number, b: Number, c: Number) {
  claim a.minus(b) == -b.minus(a)
  claim if a.minus(c) < 0 { a.minus(b) < 0 or b.minus(c) < 0 }

  prove if a.is_less(c) { a.is_less(b) or b.is_less(c) }
}

// A range that includes both its ends. A single number is one that begins and ends there.
pub type Span { pub readonly first: Number, pub readonly last: Number }
  claim @first.minus(@last) <= 0

fn Span.at(number: Number) -> Span { Span { first: number, last: number } }

// Some people write 2000 BC as -2.000, which is the same amount as -2, so a year has no point.
fn parse_year(text: Str) -> Number? {
  if text.has('.') { none } else { Number.parse(text) }
}

// Reads one year, such as -44, or a range of them, such as 330..335.
fn Span.parse_years(text: Str) -> Span? {
  spec written_first = text.cut_text("..").0
  spec written_last = text.cut_text("..").1 else written_first
  claim if result is some(span) {
    Number.parse(written_first) == span.first and Number.parse(written_last) == span.last
  }

  (start, end) = text.cut_text("..")
  first = try parse_year(start)
  last = try parse_year(end else start)
  if last.is_less(first) { none } else { Span { first, last } }
}

pub fn Span.is_before(self, other: Span) -> Bool {
  claim result == (@last.minus(other.first) < 0)

  @last.is_less(other.first)
}

// Of two ranges, one ends before the other begins only if it doesn't also begin after that ends.
pub proof fn only_one_comes_first(a: Span, b: Span) {
  claim a.last.minus(b.first) >= 0 or a.first.minus(b.last) <= 0

  prove not (a.last.is_less(b.first) and b.last.is_less(a.first)) by {
    prove not a.last.is_less(a.first) and not b.last.is_less(b.first)
  }
}

pub type Value {
  pub readonly spelling: Text,  // This is how it was written, with its quotes if it had any.
  pub readonly span: Span?,     // Text has none.
  text_key: Text,
}

// A value that was written without quotes, which is a number if it looks like one.
pub fn Value.bare(word: Str) -> Value {
  claim result.span?.first == Number.parse(word), result.span?.last == Number.parse(word)

  span = Number.parse(word).map(number => Span.at(number))
  Value { spelling: word, span, text_key: unicode.name_key(word) }
}

// A value that was written in quotes, which is never a number.
pub fn Value.quoted(text: Str) -> Value {
  spelling = `"` + text.replace(`"`, `""`) + `"`
  Value { spelling, span: none, text_key: unicode.name_key(text) }
}

// Reads this as a year, which is the only detail that can be a range.
pub fn Value.as_year(take self) -> Value? {
  @span = try Span.parse_years(@spelling)
  self
}

pub fn Value.first_year_spelling(self) -> Str { @spelling.cut_text("..").0 }

// Numbers and ranges match if they overlap. Anything else is compared as text, in any case.
pub fn Value.matches(self, other: Value) -> Bool {
  claim if @span is some(a) and other.span is some(b) {
    result == (a.first.minus(b.last) <= 0 and a.last.minus(b.first) >= 0)
  }

  if @span is some(mine) and other.span is some(theirs) {
    return not (mine.is_before(theirs) or theirs.is_before(mine))
  }

  @text_key == other.text_key
}
