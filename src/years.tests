// How years and their ranges are written, in the records and in questions, and how they compare.
import server/scenarios { CommandResult }
import ./asking { names_in }
import ./entry
import ./main { run_dig }
import ./messages { how_to_write_a_year, no_point_in_a_year }
import ./parser { script_complaint }
import ./records

test "a year that can't be compared is refused" {
  expect entry.complaint("find C1 coin in 106 year={each("330-335", "c.330", `"335"`)}")
    == how_to_write_a_year
  expect entry.complaint("find C1 coin in 106 year=3.5") == no_point_in_a_year
}

test "a range needs two whole years, in order" {
  range = each(
    "335..330",
    "-20..-50",
    "330..",
    "..335",
    "..",
    "330.0..335",
    "330..335.5",
    "1...3",
    "1..2..3",
    `"330..335"`,
  )
  expect entry.complaint("{each("layer 106 dump", "find C1 coin in 106")} year={range}")
    == how_to_write_a_year
}

test "a range may be one year long, or cross into AD, or be of any length" {
  range = each("330..330", "-50..-20", "-19..43", "9..10", "0..-0", "1..99999999999999999999")
  expect entry.complaint("{each("layer 106 dump", "find C1 coin in 106")} year={range}")
    == "accepted"
}

test "every comparison shows how to write a range of years" {
  symbol = each("= ", "!=", "< ", "<=", "> ", ">=")
  range = each("330-335", "335..330", "330..", "..335", "330.5..335")
  expect parser.complaint("all finds | where year {symbol} {range}") == "26: {how_to_write_a_year}"
}

fn is_recordable(line: Str) -> Bool {
  (entry.parse(line) is not none) catch _ { false }
}

test "a question can ask for just the years that can be recorded" (parts: [u8; 3]) {
  pieces = ["", "0", "335", "-", ".", "/", "c", "BC", `"335"`, ".."]
  year = parts.map(part => pieces[Int(part) % pieces.size]).join("")
  expect (parser.complaint("all finds | where year {each("=", "!=")} {year}") == "accepted")
    == is_recordable("find f coin in a year={year}")
}

pub fn draw_spelling(parts: [u8]) -> Text {
  pieces = ["", "-", "2", ".", "000", "335"]
  parts.map(part => pieces[Int(part) % pieces.size]).join("")
}

fn is_whole(written: Str) -> Bool {
  digits = written.trim_prefix("-")
  not digits.is_empty() and digits.bytes.all(byte => byte.is_digit())
}

fn is_range(written: Str) -> Bool {
  [start, end] = written.split_text("..") else return false
  is_whole(start)
    and is_whole(end)
    and start.to_int() is some(first)
    and end.to_int() is some(last)
    and first <= last
}

test "a year is digits after an optional minus, or a range, wherever it's written" (
  parts: [u8; 4],
) {
  written = each(draw_spelling(parts), "{draw_spelling(parts[..2])}..{draw_spelling(parts[2..])}")
  is_year = is_whole(written) or is_range(written)

  expect is_recordable("layer a fill year={written}") == is_year
  expect is_recordable("find f coin in a Year={written}") == is_year
  for symbol in ["=", "!=", "<", "<=", ">", ">="] {
    expect (parser.complaint("all finds | where year {symbol} {written}") == "accepted") == is_year
    expect (script_complaint("let w = repeat(cuts) until YEAR{symbol}{written}") == "accepted")
      == is_year
  }
}

test "only a year has to do without a point" {
  number = each("335.0", "335.", "-2.000", ".0", "3.5")
  symbol = each("=", "!=", "<", "<=", ">", ">=")
  expect parser.complaint("all finds | where year {symbol} {number}")
    .ends_with(": {no_point_in_a_year}")
  expect parser.complaint("all finds | where grams {symbol} {number}") == "accepted"
  expect is_recordable("find f coin in a years={number}")
}

const coin_and_axe = "layer 1 fill\nfind A coin in 1 year=-20\nfind B axe in 1 year="

test "an axe of -2.000 isn't taken to be of 2 BC" with scenarios {
  expect run_dig(each("ask site 'at 1 | finds | newest'", "check site"), coin_and_axe + "-2.000")
    == CommandResult { exit_code: 2, stderr: "site:3: {no_point_in_a_year}\n" }
}

test "a question has to write its year without a point too" with scenarios {
  expect run_dig("ask site 'all finds | where year < -1.000'", coin_and_axe + "-2000")
    == CommandResult { exit_code: 2, stderr: "question:1:26: {no_point_in_a_year}\n" }

  stdout = "B axe (year=-2000)\n    start at 1\n    1 holds B (line 3)\nTotal: 1 find\n"
  expect run_dig("ask site 'at 1 | finds | where year < -1000'", coin_and_axe + "-2000")
    == CommandResult { stdout }
}

const with_ranges = """
  layer 1 fill
  find A coin in 1 year=330..335
  find B coin in 1 year=335..341
  find C coin in 1 year=300..334
  find D coin in 1
  find E pot in 1 year=-50..-20
  find F pot in 1 year=-20
  find G pot in 1 year=-19..43
  """

test "a range that's miswritten is answered with how to write one" with scenarios {
  site = "layer 1 fill\nfind A coin in 1 year=-20..-50\n"
  expect run_dig("check site", site)
    == CommandResult { exit_code: 2, stderr: "site:2: {how_to_write_a_year}\n" }

  expect run_dig("ask site 'all finds | where year = 330-335'", with_ranges)
    == CommandResult { exit_code: 2, stderr: "question:1:26: {how_to_write_a_year}\n" }
}

test "all that could be the newest or the oldest are given, as they were written" with scenarios {
  script = """
    ask "Newest" at 1 | finds | newest
    ask "Oldest" at 1 | finds | oldest
    """
  stdout = """
    == Newest
    A coin (year=330..335)
        start at 1
        1 holds A (line 2)
    B coin (year=335..341)
        start at 1
        1 holds B (line 3)
    Total: 2 finds

    == Oldest
    E pot (year=-50..-20)
        start at 1
        1 holds E (line 6)
    F pot (year=-20)
        start at 1
        1 holds F (line 7)
    Total: 2 finds

    """
  expect run_dig("run site script", with_ranges, script) == CommandResult { stdout }
}

test "ranges are compared by their ends" {
  dig = records.read(with_ranges)
  coins = "at 1 | finds | where kind = coin"
  expect names_in(dig, "{coins} | where year < 335") == "C"
  expect names_in(dig, "{coins} | where year = 335") == "A B"
  expect names_in(dig, "{coins} | where year <= 330") == "A C"
  expect names_in(dig, "{coins} | where year > 320..330") == "B"
  expect names_in(dig, "{coins} | where year != 334..335") == "D"
}

test "two ranges compare as the years in them do" {
  ranges = [(-2, -2), (-2, 0), (-1, 1), (0, 0), (-2, 10), (1, 9), (9, 10)]
  for (a, b) in ranges {
    for (c, d) in ranges {
      dig = records.read("layer x fill year={a}..{b}\nfind y pot in x year={c}..{d}")
      var signs = Set<Int>()
      for mine in a..=b {
        for theirs in c..=d { signs.add((mine - theirs).sign()) }
      }

      is_equal = signs.has(0)
      is_less = signs == Set.of([-1])
      is_greater = signs == Set.of([1])
      verdicts = [
        ("=", is_equal),
        ("!=", not is_equal),
        ("<", is_less),
        (">", is_greater),
        ("<=", is_less or is_equal),
        (">=", is_greater or is_equal),
      ]
      for (symbol, holds) in verdicts {
        for operand in ["{c}..{d}", "@y.year"] {
          expect names_in(dig, "at y | remember @y | found_in | where year {symbol} {operand}")
            == if holds { "x" } else { "" }
        }
      }
    }
  }
}
