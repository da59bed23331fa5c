import ./bypass
import ./messages { how_to_write_a_year }

// The mistake in a question, after its offset.
pub fn complaint(question: Str) -> Text {
  _ = parse_question(bypass.load(), question) catch mistake {
    return "{mistake.offset}: {mistake.message}"
  }

  "accepted"
}

pub fn mistake_in(dig: Frozen<Site>, text: Str) -> Mistake? {
  _ = parse_script(dig, text) catch mistake { return mistake }
  none
}

pub fn script_complaint(text: Str) -> Text {
  mistake_in(bypass.load(), text)?.message else "accepted"
}

test "a question is its starts and then its steps, however it's spaced" {
  question = parse_question(bypass.load(), "at 101,104|cut_by # a comment\n  | first 2")
  expect question.starts == [1, 4]
  expect question.walk.map(step => step.value)
    == [Step.follow([Way { relation: :cuts, direction: :backward }]), Step.first(2)]
}

test "mistakes in starts and steps are explained" {
  expect complaint("") == "0: expected `at` or `all` at the end"
  expect complaint("all walls") == "4: expected `layers` or `finds`, but found `walls`"
  expect complaint("at 104, 999") == "8: there is no layer or find 999"
  expect complaint("at 104 covers") == "7: expected `|`, but found `covers`"
  expect complaint("at 104 | cover") == "9: there is no step `cover`"
  expect complaint("at 104 | where kind = RIC#12")
    == "25: put a space before a comment, or quotes around a value that has a `#`"
  expect complaint("at 104 |") == "8: expected a step at the end"
}

test "a count has to be in range" {
  count = each("0", "-1", "1.5", "few", "9223372036854775808")
  expect complaint("at 104 | first {count}")
    == "15: expected a count from 1 to 2^63 - 1, but found `{count}`"
}

test "brackets have to match, and can't overflow the stack" {
  expect complaint("at 104 | either covers") == "16: expected `(`, but found `covers`"
  expect complaint("at 104 | each(covers, cuts)") == "20: expected `)`, but found `,`"
  expect bypass.names("at 104 | {"each(".repeat(199)}covers{")".repeat(199)}") == "105"
  expect complaint("at 104 | {"each(".repeat(100_000)}") == "1009: this is nested too deeply"
}

test "mistakes in conditions are explained" {
  expect complaint("at 104 | where yaer > 3") == "15: no layer or find has a detail named `yaer`"
  expect complaint("at 104 | where grams > late") == "23: `>` only compares numbers"
  expect complaint("at 104 | where grams > 1..2") == "23: {messages.no_range_of("grams")}"
  expect complaint("at 104 | where year > late") == "22: {how_to_write_a_year}"
  expect complaint("at 104 | where kind == wall") == "21: expected a value, but found `=`"
  expect complaint("at 104 | where {"(".repeat(100_000)}") == "215: this is nested too deeply"
}

test "a named walk stands for its steps" {
  dig = bypass.load()
  expect parse_script(dig, "let a = finds | newest let b = a | found_in ask at 104 | below | b")
    == [parse_question(dig, "at 104 | below | finds | newest | found_in")]
  expect script_complaint("let a = back @w ask at 104 | remember @w | a") == "accepted"
  expect parse_script(dig, "# nothing yet").is_empty()
}

test "mistakes in scripts are explained" {
  expect script_complaint("let a = covers | a") == "there is no step `a`"
  expect script_complaint("ask at 104\n covers")
    == "expected `ask`, `let`, or a `|` before the next step, but found `covers`"
  expect script_complaint("let a = back @w ask at 104 | a")
    == "a walker can get here without remembering @w"
  name = each("a", "below", "finds", "where", "dated_by")
  expect script_complaint("let a = covers let {name} = cuts") == "there is already a step `{name}`"
}

test "named walks can't overflow the stack" {
  wrapper = each("each", "repeat", "where not not not has")
  var text = "let w0 = covers\n"
  for n in 0..5000 { text.add("let w{n + 1} = {wrapper}(w{n})\n") }
  expect script_complaint("{text} ask at 104 | w5000") == "this is nested too deeply"
}

test "named walks that double are refused before they fill the memory" {
  var text = "let w0 = covers\n"
  for n in 0..22 { text.add("let w{n + 1} = w{n} | w{n}\n") }
  expect script_complaint(text) == "this is too long, once its named walks are written out"
}

// Each of these uses the walk W twice.
const doublings: List<Text> = [
  "W | W",
  "either(W, W)",
  "each(W | W)",
  "maybe(W) | W",
  "where has(W) or not has(W)",
  "repeat(W) until has(W)",
]

test "however named walks multiply, a script is soon read or refused" (choices: [u8; 3]) {
  var text = "let w0 = covers\n"
  for n in 0..22 {
    doubling = doublings[Int(choices[n % 3]) % doublings.size]
    text.add("let w{n + 1} = {doubling.replace("W", "w{n}")}\n")
    if n == 10 {
      expect script_complaint("{text} ask at 104 | w11 ask at 104 | w11") == "accepted"
    }
  }

  expect script_complaint("{text} ask at 104 | w22")
    == "this is too long, once its named walks are written out"
}
