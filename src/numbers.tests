// Which details other than `year` have to be numbers, and that none of them takes a range.
import server/scenarios { CommandResult }
import ./asking { names_in }
import ./main { run_dig }
import ./messages
import ./parser { mistake_in }
import ./records
import ./words { Mistake }
import ./years { draw_spelling }

const with_a_unit = """
  layer 1 topsoil depth=0.2
  layer 2 pit depth=1.5m
  layer 3 floor depth=0.9
  1 covers 2
  2 cuts 3
  """

test "the deepest layer isn't passed over for having a unit" with scenarios {
  message = "`depth` has to be a number here, but layer 2 has depth=1.5m"
  expect run_dig("ask site 'all layers | highest depth'", with_a_unit)
    == CommandResult { exit_code: 2, stderr: "question:1:22: {message}\n" }
  expect run_dig("ask site 'all layers | where depth > 1'", with_a_unit)
    == CommandResult { exit_code: 2, stderr: "question:1:20: {message}\n" }
}

test "a value with a unit can still be recorded and matched" with scenarios {
  expect run_dig("check site", with_a_unit)
    == CommandResult { stdout: "3 layers in 3 places, 0 finds, 0 contradictions\n" }
  expect run_dig("ask site 'all layers | where depth = 1.5m'", with_a_unit)
    == CommandResult { stdout: "2 pit (depth=1.5m)\n    start at 2\nTotal: 1 place\n" }
}

test "the first value that isn't a number is named, even if no walker gets there" with scenarios {
  site = """
    layer 1 fill
    layer 2 fill
    find SF1 coin in 1 grams=3.5
    find SF7 nail in 2 grams=unknown
    find SF8 pin in 2 grams=2g
    """
  stderr = "question:1:22: `grams` has to be a number here, but find SF7 has grams=unknown\n"
  expect run_dig("ask site 'at 1 | finds | where grams < 5'", site)
    == CommandResult { exit_code: 2, stderr }
}

test "a script that compares with remembered text by size answers nothing" with scenarios {
  script = """
    ask "Under the wall" at 1 | covers
    ask "Lower than its base" at 1 | remember @wall
      | where has(below | where top > @wall.base)
    """
  site = "layer 1 wall top=0.2 base=\"1.25\"\nlayer 2 floor top=1.3\n1 covers 2\n"
  stderr = "script:3:41: `base` has to be a number here, but layer 1 has base=\"1.25\"\n"
  expect run_dig("run site script", site, script) == CommandResult { exit_code: 2, stderr }
}

test "a ranking isn't stopped by a missing detail, or by text in another" with scenarios {
  site = """
    layer 1 topsoil depth=0.2 width=2m
    layer 2 pit
    layer 3 floor depth=1.250
    1 covers 2
    2 cuts 3
    """
  stdout = """
    3 floor (depth=1.250)
        start at 1
        1 covers 2 (line 4)
        2 cuts 3 (line 5)
    Total: 1 place

    """
  expect run_dig("ask site 'at 1 | below | highest depth'", site) == CommandResult { stdout }
}

const numeric_depths: List<Text> = ["2", "-0.5", "1.250", ".5", "3."]

const other_depths: List<Text> = [
  "1.5m",
  "Unknown",
  `"1.5"`,
  `""`,
  `"6"" down"`,
  "1-2",
  "1.2.3",
  "1..2",
]

// A # marks each place where the step needs a number. Every `top` is one.
const uses_by_size: List<Text> = [
  "highest #depth",
  "lowest #Depth",
  "where #depth OP 1",
  "where #depth OP @m.top",
  "where top OP @m.#depth",
  "where year OP @m.#depth",
  "where #depth OP @m.#depth",
  "highest top | where depth = 2 or not (depth and #depth OP 1)",
  "repeat(covers) until #depth OP 1",
]

const other_uses: List<Text> = [
  "where depth",
  "where depth = 1.5m",
  "where depth != 2",
  "where depth = @m.depth",
  "where top != @m.depth",
  "where depth and top OP @m.top | lowest top",
]

// Each of these scripts has the walk W, though no walker ever takes it.
const unreached_walks: List<Text> = [
  "ask at a | remember @m | covers | W",
  "ask at a ask at a | remember @m | covers | either(cuts, each(maybe(W)))",
  "ask at a | remember @m | covers | repeat(where not has(W)) max 2",
  "let w = W ask at a | remember @m | covers | w",
  "let unused = W ask at a",
]

// Returns the records, with how to name the first thing in them whose depth isn't a number.
fn draw_depths(choices: [u8; 4]) -> (Text, Text?) {
  things = [("layer a", ""), ("find z", "in b"), ("layer b", ""), ("find f", "in a")]
  var text = "", first_odd: Text? = none
  for at, (thing, place) in things {
    pick = Int(choices[at]) / 3
    depth = match choices[at] % 3 {
      0 => ""
      1 => "depth={numeric_depths[pick % numeric_depths.size]}"
      else => "depth={other_depths[pick % other_depths.size]}"
    }

    text.add("{thing} x {place} top={at} {depth}\n")
    if choices[at] % 3 == 2 and first_odd is none { first_odd = "{thing} has {depth}" }
  }

  (text + "layer c x depth=1\nc equals a", first_odd)
}

test "a script is refused just if it needs a number where there's text" (choices: [u8; 4]) {
  (text, first_odd) = draw_depths(choices)
  dig = records.read(text)
  for use in uses_by_size + other_uses {
    for outline in unreached_walks {
      for symbol in ["<", "<=", ">", ">="] {
        marked = outline.replace("W", use.replace("OP", symbol))
        var expected: Mistake? = none
        if first_odd is some(odd) and marked.find('#') is some(offset) {
          expected = Mistake { offset, message: "`depth` has to be a number here, but {odd}" }
        }

        expect mistake_in(dig, marked.replace("#", "")) == expected
      }
    }
  }
}

test "a kind is a detail like any other, and a year is always a number" {
  expect parser.complaint("all finds | {each("highest kind", "where   kind < 3")}")
    == "20: `kind` has to be a number here, but layer 100 has kind=topsoil"
  expect mistake_in(records.read("layer a 7"), "ask at a | lowest kind | highest year") is none
}

test "a range of depths is refused" with scenarios {
  expect run_dig(
    "ask site 'all layers | where depth {each("= ", "!=")} 1..2'",
    "layer 1 fill depth=1.5",
  ) == CommandResult { exit_code: 2, stderr: "question:1:29: {messages.no_range_of("depth")}\n" }
}

test "another detail's number compares with a range, but its 1..2 is text" {
  dig = records.read("layer a x year=1..2 made=1.5 phase=1..2\nlayer b x year=2 made=2.5 phase=2")
  with_a = "at a | remember @a | where"
  expect names_in(dig, "{with_a} made = @a.year and year = @a.made and not made < @a.year") == "a"
  expect names_in(dig, "all layers | where phase = 2") == "b"
  expect names_in(dig, `all layers | where phase = "1..2"`) == "a"
  expect names_in(dig, `all layers | where made = "1..2"`).is_empty()
  expect names_in(dig, "all layers | where {each("phase", "made")} = 1..2") fails Mistake { .. }
}

test "another detail is never compared with a bare `..`, wherever that's written" (parts: [u8; 4]) {
  dig = records.read("layer a x depth=1.5 phase=1..2")
  written = "{draw_spelling(parts[..2])}{each("..", "..c", ".c")}{draw_spelling(parts[2..])}"
  for outline in unreached_walks {
    for use in ["where X", "where year or not (kind and X)", "repeat(covers) until X"] {
      text = outline.replace("W", use)
      for detail in ["depth", "Phase", "kind"] {
        expect mistake_in(dig, text.replace("X", "{detail} = \"{written}\"")) is none
        for symbol in ["=", "!=", "<", "<=", ">", ">="] {
          mistake = mistake_in(dig, text.replace("X", "{detail} {symbol} {written}"))
          expect (mistake?.message == messages.no_range_of(detail.lower_ascii()))
            == written.contains("..")
        }
      }
    }
  }
}
