// The values of details, as in `year=335` or `ruler="Constantine I"`, and how they compare.
import unicode

// A decimal number. It's kept as digits, so that numbers of any length compare exactly.
pub type Number {
  is_negative: Bool,  // This is false for zero.
  whole: Text,        // This has no leading zeros.
  fraction: Text,     // This has no trailing zeros.
}

// Reads a number such as 335, -44, 0.25 or .25.
pub fn Number.parse(text: Str) -> Number? {
  (before_point, after_point) = text.trim_prefix("-").cut('.')
  all_digits = before_point + (after_point else "")
  if all_digits.is_empty() or not all_digits.bytes.all(byte => byte.is_digit()) { return none }

  whole = before_point.trim_start_chars("0")
  fraction = (after_point else "").trim_end_chars("0")
  is_zero = whole.is_empty() and fraction.is_empty()
  Number { is_negative: text.starts_with("-") and not is_zero, whole, fraction }
}

fn Number.is_nearer_zero(self, other: Number) -> Bool {
  if @whole.size != other.whole.size { return @whole.size < other.whole.size }
  if @whole != other.whole { return @whole < other.whole }
  @fraction < other.fraction
}

pub fn Number.is_less(self, other: Number) -> Bool {
  if @is_negative != other.is_negative { return @is_negative }
  if @is_negative { other.is_nearer_zero(self) } else { @is_nearer_zero(other) }
}

pub fn Number.is_whole(self) -> Bool { @fraction.is_empty() }

pub type Value {
  pub readonly spelling: Text,  // This is how it was written, with its quotes if it had any.
  pub readonly number: Number?,
  text_key: Text,
}

// A value that was written without quotes, which is a number if it looks like one.
pub fn Value.bare(word: Str) -> Value {
  Value { spelling: word, number: Number.parse(word), text_key: unicode.name_key(word) }
}

// A value that was written in quotes, which is never a number.
pub fn Value.quoted(text: Str) -> Value {
  spelling = `"` + text.replace(`"`, `""`) + `"`
  Value { spelling, number: none, text_key: unicode.name_key(text) }
}

// Two numbers match if they are the same amount. Anything else is compared as text, in any case.
pub fn Value.matches(self, other: Value) -> Bool {
  if @number is some(mine) and other.number is some(theirs) { return mine == theirs }
  @text_key == other.text_key
}
