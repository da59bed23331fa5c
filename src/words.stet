// The words and values that records and scripts are both written in, and mistakes in either.
part comments

import scan { Scanner }
import unicode
import ./value { Value }

// Something wrong with a text, at a byte offset.
pub data Mistake { offset: Size, message: Text }

pub fn scanner(text: Str) -> Scanner { scan.new(text, scan.Comments { line: "#" }) }

// Skips spaces and comments, and returns the offset of what follows them.
pub fn next_offset(edit input: Scanner) -> Size {
  _ = input.skip_to_token()
  input.offset()
}

pub fn is_finished(edit input: Scanner) -> Bool { input.skip_to_token() is none }

fn is_invisible(c: Char) -> Bool {
  c.is_space() or c.is_unsafe_to_print() or unicode.is_default_ignorable(c)
}

// Punctuation is left out, so that a word processor's curly quotes are noticed. So is what can't be
// seen, or two words could look the same and not match.
fn is_name_char(c: Char) -> Bool {
  if Int(c) < 128 { return c is 'a'..='z' | 'A'..='Z' | '0'..='9' | '_' | '-' }
  not (is_invisible(c) or unicode.is_punctuation_or_symbol(c))
}

fn is_word_char(c: Char) -> Bool { is_name_char(c) or c is '.' | '/' }

// Says that `wanted` should have come next, and what came instead.
pub fn expected(edit input: Scanner, wanted: Str) -> Mistake {
  offset = next_offset(edit input)
  next = input.peek() else return Mistake { offset, message: "expected {wanted} at the end" }
  word = input.eat_chars_while(is_word_char)
  found = if word.is_empty() { describe_char(next) } else { "`{word}`" }
  Mistake { offset, message: "expected {wanted}, but found {found}" }
}

fn describe_char(c: Char) -> Text {
  if is_invisible(c) { "the character U+{Int(c).hex(4).upper_ascii()}" } else { "`{c}`" }
}

fn read_chars(edit input: Scanner, wanted: Str, accepts: fn(Char) -> Bool) -> Text {
  _ = input.skip_to_token()
  word: Text = input.eat_chars_while(accepts)
  if word.is_empty() { fail expected(edit input, wanted) }
  check_script_comment(input)
  word
}

// Reads a word, such as the name of a layer: 104, A.12 or T3/7.
pub fn read_word(edit input: Scanner, wanted: Str) -> Text {
  read_chars(edit input, wanted, is_word_char)
}

// Reads a word that ends before any `.` or `/`.
pub fn read_name(edit input: Scanner, wanted: Str) -> Text {
  read_chars(edit input, wanted, is_name_char)
}

// Case is ignored, so that a coin that's entered with `Year=335` isn't taken to be undated.
pub fn read_detail_name(edit input: Scanner) -> Text {
  unicode.name_key(read_name(edit input, "the name of a detail"))
}

// Doesn't consume the word, which is empty if a quote or other punctuation comes next.
pub fn peek_word(edit input: Scanner) -> Text {
  _ = input.skip_to_token()
  var ahead = copy input
  ahead.eat_chars_while(is_word_char)
}

// Consumes `keyword` if it's the whole of the next word.
pub fn eat_keyword(edit input: Scanner, keyword: Str) -> Bool {
  peek_word(edit input) == keyword and input.eat(keyword)
}

pub fn expect_keyword(edit input: Scanner, keyword: Str) {
  if not eat_keyword(edit input, keyword) { fail expected(edit input, "`{keyword}`") }
}

pub fn expect_symbol(edit input: Scanner, symbol: Str) {
  if not input.eat_token(symbol) { fail expected(edit input, "`{symbol}`") }
}

const ends_quoted_text = ascii_set("\"\n")

// Reads text in quotes, if that comes next. A quote inside it is written twice.
pub fn eat_quoted(edit input: Scanner) -> Text? {
  offset = next_offset(edit input)
  if not input.eat(`"`) { return none }

  var text = ""
  loop {
    text.add(input.eat_until_one_of(ends_quoted_text))
    if not input.eat(`"`) {
      fail Mistake { offset, message: "this quote is never closed" }
    }

    if not input.eat(`"`) { return text }
    text.add(`"`)
  }
}

pub fn read_value(edit input: Scanner, wanted: Str) -> Value {
  if eat_quoted(edit input) is some(text) { return Value.quoted(text) }
  Value.bare(read_word(edit input, wanted))
}

const how_to_write_a_year = "a year is one whole number, such as 335, or -44 for 44 BC, "
  + "or a range of them from first to last, such as 330..335 or -50..-20"

// Reads a year or a range of them. If anything else were kept as text, a coin with year=330-335
// couldn't be ranked, and a question that asked for that year would find nothing.
pub fn read_year(edit input: Scanner) -> Value {
  offset = next_offset(edit input)
  value = read_value(edit input, "a value")
  hint = if value.span is none { "" } else { ", and has no decimal point" }
  value.as_year() else fail Mistake { offset, message: how_to_write_a_year + hint }
}
