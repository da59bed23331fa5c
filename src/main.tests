// These tests run the real main on a simulated machine.
import server/scenarios { CommandResult, run_command, start_command, write_file }
import ./asking { names_in }
import ./bypass
import ./messages { how_to_write_a_year, no_point_in_a_year }
import ./records

const dating_script: [u8] = embed "../examples/dating.walk"
const dating_output: [u8] = embed "../examples/dating.out"

const looped = """
  layer 1 wall
  layer 2 floor
  layer 3 floor
  1 covers 2
  3 equals 2
  3 cuts 1
  find C coin in 3 year=100
  """

fn loop_report(file_name: Str) -> Text {
  """
    {file_name}: contradictory loop among 1, 2, 3
        start at 1
        1 covers 2 (line 4)
        2 equals 3 (line 5)
        3 cuts 1 (line 6)

    """
}

fn on_machine(scene: fn()) { scenarios.run(main, autostart: false, scene) }

// Runs one command, on a machine that has the files `site` and `script`.
pub fn run_dig(arguments: Str, site: [u8], script: [u8] = "") -> CommandResult {
  var outcome = CommandResult {}
  on_machine(() => {
    write_file("site", site)
    write_file("script", script)
    outcome = run_command(arguments)
  })

  outcome
}

test "check sums up sound records" with scenarios {
  expect run_dig("check site", bypass.contents)
    == CommandResult { stdout: "14 layers in 11 places, 6 finds, 0 contradictions\n" }
}

test "check shows a loop, link by link" with scenarios {
  on_machine(() => {
    write_file("looped", looped)
    stdout = loop_report("looped") + "3 layers in 2 places, 1 find, 1 contradiction\n"
    expect run_command("check looped") == CommandResult { exit_code: 1, stdout }
  })
}

test "records that can't be used are explained" with scenarios {
  on_machine(() => {
    write_file("bad", "\u{feff}layer 1 wall\r\n1 covers 2, 3\r\n")
    stderr = "bad:2: there is no layer 2\nbad:2: there is no layer 3\n"
    expect run_command("check bad") == CommandResult { exit_code: 2, stderr }
    expect run_command("check x")
      == CommandResult { exit_code: 2, stderr: "dig: x: no such file or folder\n" }
  })
}

test "a reader that goes away ends the tool with 141" with scenarios {
  on_machine(() => {
    write_file("site", bypass.contents)
    process = start_command("check site")
    process.close_output()
    expect process.wait_for_exit(1m) == 141
  })
}

test "a loop is reported even if the question doesn't touch it" with scenarios {
  stdout = "C coin (year=100)\n    start at C\nTotal: 1 find\n"
  expect run_dig("ask site 'all finds'", looped)
    == CommandResult { exit_code: 1, stdout, stderr: loop_report("site") }
}

test "a mistake in a question is located" with scenarios {
  expect run_dig("ask site 'at 104 | cover'", bypass.contents)
    == CommandResult { exit_code: 2, stderr: "question:1:10: there is no step `cover`\n" }
}

test "run answers each question in a script" with scenarios {
  expect run_dig("run site script", bypass.contents, dating_script)
    == CommandResult { stdout: dating_output.utf8_lossy() }
}

test "a script with a mistake answers nothing" with scenarios {
  expect run_dig("run site script", bypass.contents, "ask at 104\nask at 999\n")
    == CommandResult { exit_code: 2, stderr: "script:2:8: there is no layer or find 999\n" }
}

test "a comment ends at a carriage return" with scenarios {
  site = "# Trench A\rlayer 1 wall\r1 covers 1\r"
  result = run_dig("check site", site)
  expect result.stdout.ends_with("1 layer in 1 place, 0 finds, 1 contradiction\n")
  expect result.exit_code == 1
}

table LineEnd | text: Str {
  lf          | "\n"
  cr_lf       | "\r\n"
  cr          | "\r"
  line        | "\u{2028}"
  paragraph   | "\u{2029}"
}

// Puts a comment on each line, and ends the lines in these ways in turn.
fn with_line_ends(text: Str, ends: [LineEnd]) -> Text {
  var written = ""
  for at, line in text.lines() { written.add("{line} # seen{ends[at % ends.size].text}") }
  written
}

test "it makes no difference how lines end" (ends: [LineEnd; 3]) with scenarios {
  site = with_line_ends(bypass.contents.utf8_lossy(), ends)
  script = with_line_ends(dating_script.utf8_lossy(), ends)
  expect run_dig("run site script", site, script)
    == CommandResult { stdout: dating_output.utf8_lossy() }

  question = with_line_ends("at 104\n| below\n| finds\n| cover", ends)
  expect run_dig("ask site '{question}'", site).stderr == "question:4:3: there is no step `cover`\n"
}

const with_a_unit = """
  layer 1 topsoil depth=0.2
  layer 2 pit depth=1.5m
  layer 3 floor depth=0.9
  1 covers 2
  2 cuts 3
  """

test "the deepest layer isn't passed over for having a unit" with scenarios {
  message = "`depth` has to be a number here, but layer 2 has depth=1.5m"
  expect run_dig("ask site 'all layers | highest depth'", with_a_unit)
    == CommandResult { exit_code: 2, stderr: "question:1:22: {message}\n" }
  expect run_dig("ask site 'all layers | where depth > 1'", with_a_unit)
    == CommandResult { exit_code: 2, stderr: "question:1:20: {message}\n" }
}

test "a value with a unit can still be recorded and matched" with scenarios {
  expect run_dig("check site", with_a_unit)
    == CommandResult { stdout: "3 layers in 3 places, 0 finds, 0 contradictions\n" }
  expect run_dig("ask site 'all layers | where depth = 1.5m'", with_a_unit)
    == CommandResult { stdout: "2 pit (depth=1.5m)\n    start at 2\nTotal: 1 place\n" }
}

test "the first value that isn't a number is named, even if no walker gets there" with scenarios {
  site = """
    layer 1 fill
    layer 2 fill
    find SF1 coin in 1 grams=3.5
    find SF7 nail in 2 grams=unknown
    find SF8 pin in 2 grams=2g
    """
  stderr = "question:1:22: `grams` has to be a number here, but find SF7 has grams=unknown\n"
  expect run_dig("ask site 'at 1 | finds | where grams < 5'", site)
    == CommandResult { exit_code: 2, stderr }
}

test "a script that compares with remembered text by size answers nothing" with scenarios {
  script = """
    ask "Under the wall" at 1 | covers
    ask "Lower than its base" at 1 | remember @wall
      | where has(below | where top > @wall.base)
    """
  site = "layer 1 wall top=0.2 base=\"1.25\"\nlayer 2 floor top=1.3\n1 covers 2\n"
  stderr = "script:3:41: `base` has to be a number here, but layer 1 has base=\"1.25\"\n"
  expect run_dig("run site script", site, script) == CommandResult { exit_code: 2, stderr }
}

test "a ranking isn't stopped by a missing detail, or by text in another" with scenarios {
  site = """
    layer 1 topsoil depth=0.2 width=2m
    layer 2 pit
    layer 3 floor depth=1.250
    1 covers 2
    2 cuts 3
    """
  stdout = """
    3 floor (depth=1.250)
        start at 1
        1 covers 2 (line 4)
        2 cuts 3 (line 5)
    Total: 1 place

    """
  expect run_dig("ask site 'at 1 | below | highest depth'", site) == CommandResult { stdout }
}

const coin_and_axe = "layer 1 fill\nfind A coin in 1 year=-20\nfind B axe in 1 year="

test "an axe of -2.000 isn't taken to be of 2 BC" with scenarios {
  expect run_dig(each("ask site 'at 1 | finds | newest'", "check site"), coin_and_axe + "-2.000")
    == CommandResult { exit_code: 2, stderr: "site:3: {no_point_in_a_year}\n" }
}

test "a question has to write its year without a point too" with scenarios {
  expect run_dig("ask site 'all finds | where year < -1.000'", coin_and_axe + "-2000")
    == CommandResult { exit_code: 2, stderr: "question:1:26: {no_point_in_a_year}\n" }

  stdout = "B axe (year=-2000)\n    start at 1\n    1 holds B (line 3)\nTotal: 1 find\n"
  expect run_dig("ask site 'at 1 | finds | where year < -1000'", coin_and_axe + "-2000")
    == CommandResult { stdout }
}

const with_ranges = """
  layer 1 fill
  find A coin in 1 year=330..335
  find B coin in 1 year=335..341
  find C coin in 1 year=300..334
  find D coin in 1
  find E pot in 1 year=-50..-20
  find F pot in 1 year=-20
  find G pot in 1 year=-19..43
  """

test "all that could be the newest or the oldest are given, as they were written" with scenarios {
  script = """
    ask "Newest" at 1 | finds | newest
    ask "Oldest" at 1 | finds | oldest
    """
  stdout = """
    == Newest
    A coin (year=330..335)
        start at 1
        1 holds A (line 2)
    B coin (year=335..341)
        start at 1
        1 holds B (line 3)
    Total: 2 finds

    == Oldest
    E pot (year=-50..-20)
        start at 1
        1 holds E (line 6)
    F pot (year=-20)
        start at 1
        1 holds F (line 7)
    Total: 2 finds

    """
  expect run_dig("run site script", with_ranges, script) == CommandResult { stdout }
}

test "ranges are compared by their ends" {
  dig = records.read(with_ranges)
  coins = "at 1 | finds | where kind = coin"
  expect names_in(dig, "{coins} | where year < 335") == "C"
  expect names_in(dig, "{coins} | where year = 335") == "A B"
  expect names_in(dig, "{coins} | where year <= 330") == "A C"
  expect names_in(dig, "{coins} | where year > 320..330") == "B"
  expect names_in(dig, "{coins} | where year != 334..335") == "D"
}

test "a range that's miswritten is answered with how to write one" with scenarios {
  site = "layer 1 fill\nfind A coin in 1 year=-20..-50\n"
  expect run_dig("check site", site)
    == CommandResult { exit_code: 2, stderr: "site:2: {how_to_write_a_year}\n" }

  expect run_dig("ask site 'all finds | where year = 330-335'", with_ranges)
    == CommandResult { exit_code: 2, stderr: "question:1:26: {how_to_write_a_year}\n" }
}

test "a catalogue number doesn't hide a year" with scenarios {
  ref = each("RIC #12", `"RIC"#12`, `"RIC"# 12`)
  site = "layer 1 fill\nfind A coin in 1 ref={ref} year=335\nfind B coin in 1 year=100"
  expect run_dig(each("ask site 'at 1 | finds | newest'", "dates site"), site)
    == CommandResult { exit_code: 2, stderr: "site:2: {messages.how_to_write_a_comment}\n" }
}

test "a line that's only a comment, or a script's comment, needs no spaces" with scenarios {
  site = "#Trench A\n  #north end\nlayer 1 fill phase=1..2 #\n"
    + "layer 2 floor phase=1\t#\tsee plan #4\n1 covers 2 # seen in section\n"
    + "find A coin in 1 ref=\"RIC #12\" year=335 # checked\nfind B coin in 1 year=100\n"
  script = """
    ask "Phase" all layers | where phase = "1..2" #as text
    ask "Late" all finds | where year = 330..340
    """
  stdout = """
    == Phase
    1 fill (phase=1..2)
        start at 1
    Total: 1 place

    == Late
    A coin (ref="RIC #12" year=335)
        start at A
    Total: 1 find

    """
  expect run_dig("run site script", site, script) == CommandResult { stdout }
}

test "a range of depths is refused" with scenarios {
  expect run_dig(
    "ask site 'all layers | where depth {each("= ", "!=")} 1..2'",
    "layer 1 fill depth=1.5",
  ) == CommandResult { exit_code: 2, stderr: "question:1:29: {messages.no_range_of("depth")}\n" }
}
