import ./bypass
import ./entry
import ./messages { how_to_write_a_year, no_point_in_a_year }
import ./records

// The mistake in a question, after its offset.
fn complaint(question: Str) -> Text {
  _ = parse_question(bypass.load(), question) catch mistake {
    return "{mistake.offset}: {mistake.message}"
  }

  "accepted"
}

test "a question is its starts and then its steps, however it's spaced" {
  question = parse_question(bypass.load(), "at 101,104|cut_by # a comment\n  | first 2")
  expect question.starts == [1, 4]
  expect question.walk.map(step => step.value)
    == [Step.follow([Way { relation: :cuts, direction: :backward }]), Step.first(2)]
}

test "mistakes in starts and steps are explained" {
  expect complaint("") == "0: expected `at` or `all` at the end"
  expect complaint("all walls") == "4: expected `layers` or `finds`, but found `walls`"
  expect complaint("at 104, 999") == "8: there is no layer or find 999"
  expect complaint("at 104 covers") == "7: expected `|`, but found `covers`"
  expect complaint("at 104 | cover") == "9: there is no step `cover`"
  expect complaint("at 104 | where kind = RIC#12")
    == "25: put a space before a comment, or quotes around a value that has a `#`"
  expect complaint("at 104 |") == "8: expected a step at the end"
}

test "a count has to be in range" {
  count = each("0", "-1", "1.5", "few", "9223372036854775808")
  expect complaint("at 104 | first {count}")
    == "15: expected a count from 1 to 2^63 - 1, but found `{count}`"
}

test "brackets have to match, and can't overflow the stack" {
  expect complaint("at 104 | either covers") == "16: expected `(`, but found `covers`"
  expect complaint("at 104 | each(covers, cuts)") == "20: expected `)`, but found `,`"
  expect bypass.names("at 104 | {"each(".repeat(199)}covers{")".repeat(199)}") == "105"
  expect complaint("at 104 | {"each(".repeat(100_000)}") == "1009: this is nested too deeply"
}

test "mistakes in conditions are explained" {
  expect complaint("at 104 | where yaer > 3") == "15: no layer or find has a detail named `yaer`"
  expect complaint("at 104 | where grams > late") == "23: `>` only compares numbers"
  expect complaint("at 104 | where grams > 1..2") == "23: {messages.no_range_of("grams")}"
  expect complaint("at 104 | where year > late") == "22: {how_to_write_a_year}"
  expect complaint("at 104 | where kind == wall") == "21: expected a value, but found `=`"
  expect complaint("at 104 | where {"(".repeat(100_000)}") == "215: this is nested too deeply"
}

test "a name has to be remembered on every way to its use" {
  walk = each(
    "back @w",
    "forget @w",
    "where at @w",
    "where year > @w.year",
    "maybe(remember @w) | back @w",
    "either(remember @w, covers) | back @w",
    "where has(remember @w) | back @w",
    "remember @w | forget @w | back @w",
    "remember @w | repeat(back @w | forget @w)",
    "repeat(covers) until not (kind = wall or at @w)",
  )
  expect complaint("at 104 | {walk}").ends_with(": a walker can get here without remembering @w")
}

test "a name may be remembered in all the branches, or in a repeat" {
  expect complaint("at 104 | either(remember @w, covers | remember @w) | back @w") == "accepted"
  expect complaint("at 104 | repeat(remember @w | covers) until at @w | back @w") == "accepted"
}

fn script_complaint(text: Str) -> Text {
  _ = parse_script(bypass.load(), text) catch mistake { return mistake.message }
  "accepted"
}

test "a named walk stands for its steps" {
  dig = bypass.load()
  expect parse_script(dig, "let a = finds | newest let b = a | found_in ask at 104 | below | b")
    == [parse_question(dig, "at 104 | below | finds | newest | found_in")]
  expect script_complaint("let a = back @w ask at 104 | remember @w | a") == "accepted"
  expect parse_script(dig, "# nothing yet").is_empty()
}

test "mistakes in scripts are explained" {
  expect script_complaint("let a = covers | a") == "there is no step `a`"
  expect script_complaint("ask at 104\n covers")
    == "expected `ask`, `let`, or a `|` before the next step, but found `covers`"
  expect script_complaint("let a = back @w ask at 104 | a")
    == "a walker can get here without remembering @w"
  name = each("a", "below", "finds", "where", "dated_by")
  expect script_complaint("let a = covers let {name} = cuts") == "there is already a step `{name}`"
}

test "named walks can't overflow the stack" {
  wrapper = each("each", "repeat", "where not not not has")
  var text = "let w0 = covers\n"
  for n in 0..5000 { text.add("let w{n + 1} = {wrapper}(w{n})\n") }
  expect script_complaint("{text} ask at 104 | w5000") == "this is nested too deeply"
}

test "a stray character inside a word never costs a question its steps" {
  dig = bypass.load()
  text = "at 104 | remember @wall | below | finds | where kind=coin | highest year | first 12"
  for at in 1..text.size {
    if text[at - 1] == ' ' or text[at] == ' ' { continue }
    for byte in u8(33)..127 {
      question = parse_question(dig, "{text[..at]}{Char(byte)}{text[at..]}") catch _ { continue }
      expect question.walk.size == 6
    }
  }
}

test "every comparison shows how to write a range of years" {
  symbol = each("= ", "!=", "< ", "<=", "> ", ">=")
  range = each("330-335", "335..330", "330..", "..335", "330.5..335")
  expect complaint("all finds | where year {symbol} {range}") == "26: {how_to_write_a_year}"
}

test "a question can ask for just the years that can be recorded" (parts: [u8; 3]) {
  pieces = ["", "0", "335", "-", ".", "/", "c", "BC", `"335"`, ".."]
  year = parts.map(part => pieces[Int(part) % pieces.size]).join("")
  expect (complaint("all finds | where year {each("=", "!=")} {year}") == "accepted")
    == is_recordable("find f coin in a year={year}")
}

fn is_recordable(line: Str) -> Bool {
  (entry.parse(line) is not none) catch _ { false }
}

fn draw_spelling(parts: [u8]) -> Text {
  pieces = ["", "-", "2", ".", "000", "335"]
  parts.map(part => pieces[Int(part) % pieces.size]).join("")
}

fn is_whole(written: Str) -> Bool {
  digits = written.trim_prefix("-")
  not digits.is_empty() and digits.bytes.all(byte => byte.is_digit())
}

fn is_range(written: Str) -> Bool {
  [start, end] = written.split_text("..") else return false
  is_whole(start)
    and is_whole(end)
    and start.to_int() is some(first)
    and end.to_int() is some(last)
    and first <= last
}

test "a year is digits after an optional minus, or a range, wherever it's written" (
  parts: [u8; 4],
) {
  written = each(draw_spelling(parts), "{draw_spelling(parts[..2])}..{draw_spelling(parts[2..])}")
  is_year = is_whole(written) or is_range(written)

  expect is_recordable("layer a fill year={written}") == is_year
  expect is_recordable("find f coin in a Year={written}") == is_year
  for symbol in ["=", "!=", "<", "<=", ">", ">="] {
    expect (complaint("all finds | where year {symbol} {written}") == "accepted") == is_year
    expect (script_complaint("let w = repeat(cuts) until YEAR{symbol}{written}") == "accepted")
      == is_year
  }
}

test "only a year has to do without a point" {
  number = each("335.0", "335.", "-2.000", ".0", "3.5")
  symbol = each("=", "!=", "<", "<=", ">", ">=")
  expect complaint("all finds | where year {symbol} {number}").ends_with(": {no_point_in_a_year}")
  expect complaint("all finds | where grams {symbol} {number}") == "accepted"
  expect is_recordable("find f coin in a years={number}")
}

test "named walks that double are refused before they fill the memory" {
  var text = "let w0 = covers\n"
  for n in 0..22 { text.add("let w{n + 1} = w{n} | w{n}\n") }
  expect script_complaint(text) == "this is too long, once its named walks are written out"
}

// Each of these uses the walk W twice.
const doublings: List<Text> = [
  "W | W",
  "either(W, W)",
  "each(W | W)",
  "maybe(W) | W",
  "where has(W) or not has(W)",
  "repeat(W) until has(W)",
]

test "however named walks multiply, a script is soon read or refused" (choices: [u8; 3]) {
  var text = "let w0 = covers\n"
  for n in 0..22 {
    doubling = doublings[Int(choices[n % 3]) % doublings.size]
    text.add("let w{n + 1} = {doubling.replace("W", "w{n}")}\n")
    if n == 10 {
      expect script_complaint("{text} ask at 104 | w11 ask at 104 | w11") == "accepted"
    }
  }

  expect script_complaint("{text} ask at 104 | w22")
    == "this is too long, once its named walks are written out"
}

test "repeats that forget don't multiply the work of checking names" {
  walk = "remember @a | repeat(".repeat(40) + "covers" + " | remember @a | forget @a)".repeat(40)
  expect complaint("at 104 | {walk}") == "accepted"
}

// Each of these is sound if the walk W is, and keeps no name for it.
const forgetful_wrappers: List<Text> = [
  "remember @a | repeat(W | remember @a | forget @a)",
  "remember @b | repeat(either(W, cuts) | remember @b | forget @b) max 2",
  "remember @a | repeat(where has(W) | remember @a | forget @a)",
  "remember @c | repeat(repeat(cuts) until has(W) | remember @c | forget @c)",
]

test "names are soon checked, however deeply repeats are nested" (choices: [u8; 40]) {
  var walk = "covers"
  for choice in choices {
    walk = forgetful_wrappers[Int(choice) % forgetful_wrappers.size].replace("W", walk)
  }

  expect complaint("at 104 | {walk}") == "accepted"
}

test "a repeat needs the same names as its walk does when it's written twice" (choices: [u8; 7]) {
  uses = ["covers", "remember @a", "forget @a", "back @a", "remember @a | forget @a"]
  steps = choices.map(choice => uses[Int(choice) % uses.size])
  var repeated: Text = steps[0], written_twice: Text = steps[0]
  for level in 0..3 {
    before = steps[2 * level + 1]
    after = steps[2 * level + 2]
    repeated = "{before} | repeat({repeated}) | {after}"
    written_twice = "{before} | {written_twice} | {written_twice} | {after}"
    expect (complaint("at 104 | remember @a | {repeated}") == "accepted")
      == (complaint("at 104 | remember @a | {written_twice}") == "accepted")
  }
}

const numeric_depths: List<Text> = ["2", "-0.5", "1.250", ".5", "3."]

const other_depths: List<Text> = [
  "1.5m",
  "Unknown",
  `"1.5"`,
  `""`,
  `"6"" down"`,
  "1-2",
  "1.2.3",
  "1..2",
]

// A # marks each place where the step needs a number. Every `top` is one.
const uses_by_size: List<Text> = [
  "highest #depth",
  "lowest #Depth",
  "where #depth OP 1",
  "where #depth OP @m.top",
  "where top OP @m.#depth",
  "where year OP @m.#depth",
  "where #depth OP @m.#depth",
  "highest top | where depth = 2 or not (depth and #depth OP 1)",
  "repeat(covers) until #depth OP 1",
]

const other_uses: List<Text> = [
  "where depth",
  "where depth = 1.5m",
  "where depth != 2",
  "where depth = @m.depth",
  "where top != @m.depth",
  "where depth and top OP @m.top | lowest top",
]

// Each of these scripts has the walk W, though no walker ever takes it.
const unreached_walks: List<Text> = [
  "ask at a | remember @m | covers | W",
  "ask at a ask at a | remember @m | covers | either(cuts, each(maybe(W)))",
  "ask at a | remember @m | covers | repeat(where not has(W)) max 2",
  "let w = W ask at a | remember @m | covers | w",
  "let unused = W ask at a",
]

// Returns the records, with how to name the first thing in them whose depth isn't a number.
fn draw_depths(choices: [u8; 4]) -> (Text, Text?) {
  things = [("layer a", ""), ("find z", "in b"), ("layer b", ""), ("find f", "in a")]
  var text = "", first_odd: Text? = none
  for at, (thing, place) in things {
    pick = Int(choices[at]) / 3
    depth = match choices[at] % 3 {
      0 => ""
      1 => "depth={numeric_depths[pick % numeric_depths.size]}"
      else => "depth={other_depths[pick % other_depths.size]}"
    }

    text.add("{thing} x {place} top={at} {depth}\n")
    if choices[at] % 3 == 2 and first_odd is none { first_odd = "{thing} has {depth}" }
  }

  (text + "layer c x depth=1\nc equals a", first_odd)
}

fn mistake_in(dig: Frozen<Site>, text: Str) -> Mistake? {
  _ = parse_script(dig, text) catch mistake { return mistake }
  none
}

test "a script is refused just if it needs a number where there's text" (choices: [u8; 4]) {
  (text, first_odd) = draw_depths(choices)
  dig = records.read(text)
  for use in uses_by_size + other_uses {
    for outline in unreached_walks {
      for symbol in ["<", "<=", ">", ">="] {
        marked = outline.replace("W", use.replace("OP", symbol))
        var expected: Mistake? = none
        if first_odd is some(odd) and marked.find('#') is some(offset) {
          expected = Mistake { offset, message: "`depth` has to be a number here, but {odd}" }
        }

        expect mistake_in(dig, marked.replace("#", "")) == expected
      }
    }
  }
}

test "a kind is a detail like any other, and a year is always a number" {
  expect complaint("all finds | {each("highest kind", "where   kind < 3")}")
    == "20: `kind` has to be a number here, but layer 100 has kind=topsoil"
  expect mistake_in(records.read("layer a 7"), "ask at a | lowest kind | highest year") is none
}

test "another detail is never compared with a bare `..`, wherever that's written" (parts: [u8; 4]) {
  dig = records.read("layer a x depth=1.5 phase=1..2")
  written = "{draw_spelling(parts[..2])}{each("..", "..c", ".c")}{draw_spelling(parts[2..])}"
  for outline in unreached_walks {
    for use in ["where X", "where year or not (kind and X)", "repeat(covers) until X"] {
      text = outline.replace("W", use)
      for detail in ["depth", "Phase", "kind"] {
        expect mistake_in(dig, text.replace("X", "{detail} = \"{written}\"")) is none
        for symbol in ["=", "!=", "<", "<=", ">", ">="] {
          mistake = mistake_in(dig, text.replace("X", "{detail} {symbol} {written}"))
          expect (mistake?.message == messages.no_range_of(detail.lower_ascii()))
            == written.contains("..")
        }
      }
    }
  }
}
