// Where a `#` may begin a comment. One that was meant as part of a value would hide the rest of its
// line, so the records and scripts each have a rule to catch that.
part of words

// The rule for the records, or `ref=RIC #12 year=335` would silently lose its year. It returns the
// line without its comment, so no later reader meets a `#` outside quotes.
pub fn strip_record_comment(line: Str) -> Str {
  at = find_comment(line) else return line
  var before = scanner(line[..at])
  is_spaced = line[..at].bytes.last() is ' ' | '\t' and line.get(at + 1) is none | ' ' | '\t'
  if not is_spaced and not is_finished(edit before) {
    message = "put a space on each side of a `#` that begins a comment, "
      + "or quotes around a value that has one"
    fail Mistake { offset: at, message }
  }

  line[..at]
}

const quote_or_hash = ascii_set("\"#")

// Finds the first `#` that's outside quotes.
fn find_comment(line: Str) -> Size? {
  if not line.has('#') { return none }

  var input = scanner(line)
  loop {
    _ = input.eat_until_one_of(quote_or_hash)
    if try input.peek_byte() == '#' { return input.offset() }

    // A quote that's never closed is reported in its turn, when the line is read.
    _ = eat_quoted(edit input) catch _ { return none }
  }
}

// The rule for scripts, or `where ref = RIC#12 | newest` would silently lose its last step. Their
// comments are skipped as they're read, so this is called at the end of each word.
fn check_script_comment(input: Scanner) {
  if input.peek_byte() == '#' {
    message = "put a space before a comment, or quotes around a value that has a `#`"
    fail Mistake { offset: input.offset(), message }
  }
}
