fn first_word(text: Str) -> Text {
  var input = scanner(text)
  read_word(edit input, "a word")
}

fn first_value(text: Str) -> Value {
  var input = scanner(text)
  read_value(edit input, "a value")
}

test "a word may be in any alphabet, and ends at punctuation" {
  expect first_word("  # a comment\n T3/7.a, 8") == "T3/7.a"
  expect first_word("Münze|x") == "Münze"
  expect first_word(" “coin”") fails Mistake {
    offset: 1,
    message: "expected a word, but found `“`",
  }

  expect first_word("") fails Mistake { offset: 0, message: "expected a word at the end" }
}

test "a keyword is only taken whole" {
  var input = scanner("in.2 in")
  expect not eat_keyword(edit input, "in")
  expect read_word(edit input, "a word") == "in.2"
  expect eat_keyword(edit input, "in") and is_finished(edit input)
}

test "quoted text reads back as it's spelled" (text: Text) {
  value = Value.quoted(text.replace("\n", " "))
  expect first_value(value.spelling) == value
}

test "a quote ends on its own line" {
  expect first_value("\"a\nb\"") fails Mistake { offset: 0, message: "this quote is never closed" }
}
