// These tests run the real main on a simulated machine.
import server/scenarios { CommandResult, run_command, start_command, write_file }
import ./asking { names_in }
import ./bypass
import ./messages { how_to_write_a_year, no_point_in_a_year }
import ./records

const dating_script: [u8] = embed "../examples/dating.walk"
const dating_output: [u8] = embed "../examples/dating.out"

const looped = """
  layer 1 wall
  layer 2 floor
  layer 3 floor
  1 covers 2
  3 equals 2
  3 cuts 1
  find C coin in 3 year=100
  """

fn loop_report(file_name: Str) -> Text {
  """
    {file_name}: contradictory loop among 1, 2, 3
        start at 1
        1 covers 2 (line 4)
        2 equals 3 (line 5)
        3 cuts 1 (line 6)

    """
}

fn on_machine(scene: fn()) { scenarios.run(main, autostart: false, scene) }

// Runs one command, on a machine that has the files `site` and `script`.
pub fn run_dig(arguments: Str, site: [u8], script: [u8] = "") -> CommandResult {
  var outcome = CommandResult {}
  on_machine(() => {
    write_file("site", site)
    write_file("script", script)
    outcome = run_command(arguments)
  })

  outcome
}

test "check sums up sound records" with scenarios {
  expect run_dig("check site", bypass.contents)
    == CommandResult { stdout: "14 layers in 11 places, 6 finds, 0 contradictions\n" }
}

test "check shows a loop, link by link" with scenarios {
  on_machine(() => {
    write_file("looped", looped)
    stdout = loop_report("looped") + "3 layers in 2 places, 1 find, 1 contradiction\n"
    expect run_command("check looped") == CommandResult { exit_code: 1, stdout }
  })
}

test "records that can't be used are explained" with scenarios {
  on_machine(() => {
    write_file("bad", "\u{feff}layer 1 wall\r\n1 covers 2, 3\r\n")
    stderr = "bad:2: there is no layer 2\nbad:2: there is no layer 3\n"
    expect run_command("check bad") == CommandResult { exit_code: 2, stderr }
    expect run_command("check x")
      == CommandResult { exit_code: 2, stderr: "dig: x: no such file or folder\n" }
  })
}

test "a reader that goes away ends the tool with 141" with scenarios {
  on_machine(() => {
    write_file("site", bypass.contents)
    process = start_command("check site")
    process.close_output()
    expect process.wait_for_exit(1m) == 141
  })
}

test "ask prints each answer with its route" with scenarios {
  stdout = """
    SF4 coin (year=119 ruler=Hadrian)
        start at 105
        105 covers 106 (line 17)
        106 holds SF4 (line 23)
    SF5 coin (year=335 ruler="Constantine I")
        start at 105
        105 equals 201 (line 43)
        201 covers 202 (line 33)
        202 holds SF5 (line 39)
    Total: 2 finds

    """
  expect run_dig("ask site 'at 105 | covers | finds'", bypass.contents) == CommandResult { stdout }
  expect run_dig("ask site 'at 107 | covers'", bypass.contents)
    == CommandResult { stdout: "No answers\n" }
}

test "a place is shown with all its layers" with scenarios {
  stdout = """
    105 floor (trench=A) = 201 floor (trench=B)
        start at SF3
        SF3 was found in 105 (line 22)
    Total: 1 place

    """
  expect run_dig("ask site 'at SF3 | found_in'", bypass.contents) == CommandResult { stdout }
}

test "a loop is reported even if the question doesn't touch it" with scenarios {
  stdout = "C coin (year=100)\n    start at C\nTotal: 1 find\n"
  expect run_dig("ask site 'all finds'", looped)
    == CommandResult { exit_code: 1, stdout, stderr: loop_report("site") }
}

test "a mistake in a question is located" with scenarios {
  expect run_dig("ask site 'at 104 | cover'", bypass.contents)
    == CommandResult { exit_code: 2, stderr: "question:1:10: there is no step `cover`\n" }
}

test "the records can't control the terminal" with scenarios {
  expect run_dig("ask site 'at 1'", "layer 1 \"a\u{1b}[2J\"").stdout
    .starts_with("1 \"a\u{fffd}[2J\"\n")
}

test "a find that's reached with two memories is counted once" with scenarios {
  stdout = """
    SF3 brooch (grams=12.5), @top is 104
        start at 104
        104 covers 105 (line 16)
        105 holds SF3 (line 22)
    SF3 brooch (grams=12.5), @top is 100 = 200
        start at 200
        200 covers 201 (line 32)
        201 holds SF3 (line 38)
    Total: 1 find

    """
  expect run_dig(
    "ask site 'at 104, 200 | remember @top | covers | finds | where grams'",
    bypass.contents,
  ) == CommandResult { stdout }
}

test "run answers each question in a script" with scenarios {
  expect run_dig("run site script", bypass.contents, dating_script)
    == CommandResult { stdout: dating_output.utf8_lossy() }
}

test "a script with a mistake answers nothing" with scenarios {
  expect run_dig("run site script", bypass.contents, "ask at 104\nask at 999\n")
    == CommandResult { exit_code: 2, stderr: "script:2:8: there is no layer or find 999\n" }
}

test "a comment ends at a carriage return" with scenarios {
  site = "# Trench A\rlayer 1 wall\r1 covers 1\r"
  result = run_dig("check site", site)
  expect result.stdout.ends_with("1 layer in 1 place, 0 finds, 1 contradiction\n")
  expect result.exit_code == 1
}

table LineEnd | text: Str {
  lf          | "\n"
  cr_lf       | "\r\n"
  cr          | "\r"
  line        | "\u{2028}"
  paragraph   | "\u{2029}"
}

// Puts a comment on each line, and ends the lines in these ways in turn.
fn with_line_ends(text: Str, ends: [LineEnd]) -> Text {
  var written = ""
  for at, line in text.lines() { written.add("{line} # seen{ends[at % ends.size].text}") }
  written
}

test "it makes no difference how lines end" (ends: [LineEnd; 3]) with scenarios {
  site = with_line_ends(bypass.contents.utf8_lossy(), ends)
  script = with_line_ends(dating_script.utf8_lossy(), ends)
  expect run_dig("run site script", site, script)
    == CommandResult { stdout: dating_output.utf8_lossy() }

  question = with_line_ends("at 104\n| below\n| finds\n| cover", ends)
  expect run_dig("ask site '{question}'", site).stderr == "question:4:3: there is no step `cover`\n"
}

const with_a_unit = """
  layer 1 topsoil depth=0.2
  layer 2 pit depth=1.5m
  layer 3 floor depth=0.9
  1 covers 2
  2 cuts 3
  """

test "the deepest layer isn't passed over for having a unit" with scenarios {
  message = "`depth` has to be a number here, but layer 2 has depth=1.5m"
  expect run_dig("ask site 'all layers | highest depth'", with_a_unit)
    == CommandResult { exit_code: 2, stderr: "question:1:22: {message}\n" }
  expect run_dig("ask site 'all layers | where depth > 1'", with_a_unit)
    == CommandResult { exit_code: 2, stderr: "question:1:20: {message}\n" }
}

test "a value with a unit can still be recorded and matched" with scenarios {
  expect run_dig("check site", with_a_unit)
    == CommandResult { stdout: "3 layers in 3 places, 0 finds, 0 contradictions\n" }
  expect run_dig("ask site 'all layers | where depth = 1.5m'", with_a_unit)
    == CommandResult { stdout: "2 pit (depth=1.5m)\n    start at 2\nTotal: 1 place\n" }
}

test "the first value that isn't a number is named, even if no walker gets there" with scenarios {
  site = """
    layer 1 fill
    layer 2 fill
    find SF1 coin in 1 grams=3.5
    find SF7 nail in 2 grams=unknown
    find SF8 pin in 2 grams=2g
    """
  stderr = "question:1:22: `grams` has to be a number here, but find SF7 has grams=unknown\n"
  expect run_dig("ask site 'at 1 | finds | where grams < 5'", site)
    == CommandResult { exit_code: 2, stderr }
}

test "a script that compares with remembered text by size answers nothing" with scenarios {
  script = """
    ask "Under the wall" at 1 | covers
    ask "Lower than its base" at 1 | remember @wall
      | where has(below | where top > @wall.base)
    """
  site = "layer 1 wall top=0.2 base=\"1.25\"\nlayer 2 floor top=1.3\n1 covers 2\n"
  stderr = "script:3:41: `base` has to be a number here, but layer 1 has base=\"1.25\"\n"
  expect run_dig("run site script", site, script) == CommandResult { exit_code: 2, stderr }
}

test "a ranking isn't stopped by a missing detail, or by text in another" with scenarios {
  site = """
    layer 1 topsoil depth=0.2 width=2m
    layer 2 pit
    layer 3 floor depth=1.250
    1 covers 2
    2 cuts 3
    """
  stdout = """
    3 floor (depth=1.250)
        start at 1
        1 covers 2 (line 4)
        2 cuts 3 (line 5)
    Total: 1 place

    """
  expect run_dig("ask site 'at 1 | below | highest depth'", site) == CommandResult { stdout }
}

const coin_and_axe = "layer 1 fill\nfind A coin in 1 year=-20\nfind B axe in 1 year="

test "an axe of -2.000 isn't taken to be of 2 BC" with scenarios {
  expect run_dig(each("ask site 'at 1 | finds | newest'", "check site"), coin_and_axe + "-2.000")
    == CommandResult { exit_code: 2, stderr: "site:3: {no_point_in_a_year}\n" }
}

test "a question has to write its year without a point too" with scenarios {
  expect run_dig("ask site 'all finds | where year < -1.000'", coin_and_axe + "-2000")
    == CommandResult { exit_code: 2, stderr: "question:1:26: {no_point_in_a_year}\n" }

  stdout = "B axe (year=-2000)\n    start at 1\n    1 holds B (line 3)\nTotal: 1 find\n"
  expect run_dig("ask site 'at 1 | finds | where year < -1000'", coin_and_axe + "-2000")
    == CommandResult { stdout }
}

const with_ranges = """
  layer 1 fill
  find A coin in 1 year=330..335
  find B coin in 1 year=335..341
  find C coin in 1 year=300..334
  find D coin in 1
  find E pot in 1 year=-50..-20
  find F pot in 1 year=-20
  find G pot in 1 year=-19..43
  """

test "all that could be the newest or the oldest are given, as they were written" with scenarios {
  script = """
    ask "Newest" at 1 | finds | newest
    ask "Oldest" at 1 | finds | oldest
    """
  stdout = """
    == Newest
    A coin (year=330..335)
        start at 1
        1 holds A (line 2)
    B coin (year=335..341)
        start at 1
        1 holds B (line 3)
    Total: 2 finds

    == Oldest
    E pot (year=-50..-20)
        start at 1
        1 holds E (line 6)
    F pot (year=-20)
        start at 1
        1 holds F (line 7)
    Total: 2 finds

    """
  expect run_dig("run site script", with_ranges, script) == CommandResult { stdout }
}

test "ranges are compared by their ends" {
  dig = records.read(with_ranges)
  coins = "at 1 | finds | where kind = coin"
  expect names_in(dig, "{coins} | where year < 335") == "C"
  expect names_in(dig, "{coins} | where year = 335") == "A B"
  expect names_in(dig, "{coins} | where year <= 330") == "A C"
  expect names_in(dig, "{coins} | where year > 320..330") == "B"
  expect names_in(dig, "{coins} | where year != 334..335") == "D"
}

test "a range that's miswritten is answered with how to write one" with scenarios {
  site = "layer 1 fill\nfind A coin in 1 year=-20..-50\n"
  expect run_dig("check site", site)
    == CommandResult { exit_code: 2, stderr: "site:2: {how_to_write_a_year}\n" }

  expect run_dig("ask site 'all finds | where year = 330-335'", with_ranges)
    == CommandResult { exit_code: 2, stderr: "question:1:26: {how_to_write_a_year}\n" }
}

test "dates takes each place's date from the latest find in or below it" with scenarios {
  stdout = """
    100 topsoil (trench=A) = 200 topsoil (trench=B): 388 or later, by SF1
    101 rubble (trench=A): 388 or later, by SF1
    102 fill (trench=A): 335 or later, by SF5; residual SF2
    103 pit (trench=A): 335 or later, by SF5
    104 wall (trench=A note="flint, on a chalk footing"): 335 or later, by SF5
    105 floor (trench=A) = 201 floor (trench=B): 335 or later, by SF5
    106 dump (trench=A): 119 or later, by SF4
    107 natural (trench=A) = 205 natural (trench=B): undated
    202 hearth (trench=B): 335 or later, by SF5
    203 wall (trench=B): -20 or later, by SF6
    204 ditch (trench=B): -20 or later, by SF6
    Total: 11 places, 10 dated

    """
  expect run_dig("dates site", bypass.contents) == CommandResult { stdout }
}

test "dates counts no places, or one" with scenarios {
  expect run_dig("dates site", "") == CommandResult { stdout: "Total: 0 places, 0 dated\n" }

  site = "layer 1 fill year=900\nfind A pot in 1 year=0330..0335"
  stdout = "1 fill (year=900): 0330 or later, by A\nTotal: 1 place, 1 dated\n"
  expect run_dig("dates site", site) == CommandResult { stdout }
}

test "dates gives no table for records with a mistake" with scenarios {
  site = """
    layer 1 floor
    layer 2 floor
    1 equals 2
    find A coin in 1 year=330..335
    find A coin in 2 year=330..337
    """
  stderr = "site:5: find A was already entered with other details\n"
  expect run_dig("dates site", site) == CommandResult { exit_code: 2, stderr }
}

const with_leftovers = """
  layer 100 topsoil
  layer 104 wall year=100..199
  layer 105 floor
  layer 201 floor
  layer 202 hearth
  layer 106 dump
  layer 107 natural year=-9000
  100 covers 104
  104 covers 105
  105 equals 201
  201 covers 202
  105 covers 106
  106 covers 107
  find P1 pot in 100 year=270..400
  find P2 pot in 201 year=120..200
  find P2 pot in 105 year=120..200
  find P3 pot in 105 year=240..330
  find P4 pot in 105 year=329
  find C1 coin in 202 year=330..335
  find C2 coin in 105 year=330
  find C3 coin in 106 year=1971 intrusive=Yes
  find C4 coin in 106 year=-50..-20 intrusive=no
  find N1 nail in 107 intrusive=yes
  """

test "dates lists each place's residual and intrusive finds" with scenarios {
  stdout = """
    100 topsoil: 330 or later, by C1
    104 wall (year=100..199): 330 or later, by C1
    105 floor = 201 floor: 330 or later, by C1; residual P2, P4
    202 hearth: 330 or later, by C1
    106 dump: -50 or later, by C4; intrusive C3
    107 natural (year=-9000): undated; intrusive N1
    Total: 6 places, 5 dated

    """
  expect run_dig("dates site", with_leftovers) == CommandResult { stdout }
}

test "dates doubts the places that are on a loop or above one" with scenarios {
  site = """
    layer 1 topsoil
    layer 2 fill
    layer 3 pit
    layer 4 floor
    1 covers 2
    2 covers 3
    3 cuts 2
    3 cuts 4
    find A coin in 2 year=364..378
    find B pot in 3 year=150..250
    find C coin in 4 year=119
    """
  stdout = """
    1 topsoil: 364 or later, by A; doubtful
    2 fill: 364 or later, by A; doubtful
    3 pit: 364 or later, by A; residual B; doubtful
    4 floor: 119 or later, by C
    Total: 4 places, 4 dated

    """
  stderr = """
    site: contradictory loop among 2, 3
        start at 2
        2 covers 3 (line 6)
        3 cuts 2 (line 7)

    """
  expect run_dig("dates site", site) == CommandResult { exit_code: 1, stdout, stderr }
}

test "dated_by shows the way to each find that gives a date" with scenarios {
  script = """
    ask "Walls that we thought were older"
      all layers | where kind = wall | remember @wall
      | dated_by | where year > @wall.year
    ask "The dump" at 106 | dated_by
    ask "Its newest find" at 106 | finds | newest
    ask "The natural" at 107 | dated_by
    """
  stdout = """
    == Walls that we thought were older
    C1 coin (year=330..335), @wall is 104
        start at 104
        104 covers 105 (line 9)
        105 equals 201 (line 10)
        201 covers 202 (line 11)
        202 holds C1 (line 19)
    C2 coin (year=330), @wall is 104
        start at 104
        104 covers 105 (line 9)
        105 holds C2 (line 20)
    Total: 2 finds

    == The dump
    C4 coin (year=-50..-20 intrusive=no)
        start at 106
        106 holds C4 (line 22)
    Total: 1 find

    == Its newest find
    C3 coin (year=1971 intrusive=Yes)
        start at 106
        106 holds C3 (line 21)
    Total: 1 find

    == The natural
    No answers

    """
  expect run_dig("run site script", with_leftovers, script) == CommandResult { stdout }
}

const with_disturbed_fill = """
  layer 101 rubble
  layer 102 fill disturbed=yes
  layer 105 floor
  101 covers 102
  102 covers 105
  find SF2 coin in 102 year=330
  find SF3 coin in 102 year=1971
  find SF5 coin in 105 year=330..335
  find SF6 pot in 101 year=100..200
  """

test "dated_by goes through a disturbed layer, and past its finds" with scenarios {
  stdout = """
    SF5 coin (year=330..335)
        start at 101
        101 covers 102 (line 4)
        102 covers 105 (line 5)
        105 holds SF5 (line 8)
    Total: 1 find

    """
  expect run_dig("ask site 'at 101 | dated_by'", with_disturbed_fill) == CommandResult { stdout }
}

test "other steps still see the finds of a disturbed layer" with scenarios {
  stdout = """
    SF3 coin (year=1971)
        start at 101
        101 covers 102 (line 4)
        102 holds SF3 (line 7)
    Total: 1 find

    """
  expect run_dig("ask site 'at 101 | below | finds | newest'", with_disturbed_fill)
    == CommandResult { stdout }
}

test "a disturbed layer doesn't make its finds intrusive" with scenarios {
  site = """
    layer 2 sett disturbed=yes
    find F1 coin in 2 year=388
    find F2 coin in 2 year=1971 intrusive=yes
    """
  stdout = """
    F2 coin (year=1971 intrusive=yes)
        start at 2
        2 holds F2 (line 3)
    Total: 1 find

    """
  expect run_dig("ask site 'at 2 | finds | where intrusive = yes'", site)
    == CommandResult { stdout }
}

test "disturbed=no on a layer, and disturbed=yes on a find, change no date" with scenarios {
  site = """
    layer 1 dump
    layer 2 floor disturbed=no
    1 covers 2
    find F1 coin in 1 year=388 disturbed=yes
    find F2 coin in 2 year=335
    find F3 coin in 2 year=119
    """
  stdout = """
    1 dump: 388 or later, by F1
    2 floor (disturbed=no): 335 or later, by F2; residual F3
    Total: 2 places, 2 dated

    """
  expect run_dig("dates site", site) == CommandResult { stdout }
}

test "dates lists a disturbed layer's finds, with or without a year" with scenarios {
  site = """
    layer 100 topsoil
    layer 102 fill disturbed=yes
    layer 105 floor
    100 covers 102
    102 covers 105
    find SF1 pot in 100 year=340..400
    find SF2 coin in 102 year=1971
    find SF3 coin in 102 year=119
    find SF4 bone in 102
    find SF5 coin in 105 year=330..335
    """
  stdout = """
    100 topsoil: 340 or later, by SF1
    102 fill (disturbed=yes): 330 or later, by SF5; disturbed SF2, SF3, SF4
    105 floor: 330 or later, by SF5
    Total: 3 places, 3 dated

    """
  expect run_dig("dates site", site) == CommandResult { stdout }
}

test "dates lists disturbed finds in an undated place, apart from intrusive ones" with scenarios {
  site = """
    layer 1 topsoil
    layer 2 sett disturbed=YES
    layer 3 natural disturbed=yes
    1 covers 2
    2 cuts 3
    find F9 coin in 2 year=388
    find F2 coin in 2 year=1971 intrusive=yes
    find F1 pot in 2 year=240..330
    """
  stdout = """
    1 topsoil: undated
    2 sett (disturbed=YES): undated; intrusive F2; disturbed F9, F1
    3 natural (disturbed=yes): undated
    Total: 3 places, 0 dated

    """
  expect run_dig("dates site", site) == CommandResult { stdout }
}

test "the disturbed finds come after the intrusive ones, and before doubtful" with scenarios {
  site = """
    layer 1 fill disturbed=yes
    layer 2 floor
    layer 3 pit
    1 covers 2
    2 covers 3
    3 cuts 2
    find F1 coin in 1 year=388
    find F2 coin in 1 year=1971 intrusive=yes
    find F3 coin in 3 year=119
    """
  stdout = """
    1 fill (disturbed=yes): 119 or later, by F3; intrusive F2; disturbed F1; doubtful
    2 floor: 119 or later, by F3; doubtful
    3 pit: 119 or later, by F3; doubtful
    Total: 3 places, 3 dated

    """
  stderr = """
    site: contradictory loop among 2, 3
        start at 2
        2 covers 3 (line 5)
        3 cuts 2 (line 6)

    """
  expect run_dig("dates site", site) == CommandResult { exit_code: 1, stdout, stderr }
}

test "dates lists each find of a disturbed place once, whichever layer it's in" with scenarios {
  site = """
    layer 1 fill
    layer 2 fill disturbed=yes
    layer 3 floor
    1 equals 2
    1 covers 3
    find A coin in 2 year=119
    find B coin in 1 year=1971
    find C pot in 1 year=400
    find C pot in 2 year=400
    find D coin in 3 year=330
    """
  stdout = """
    1 fill = 2 fill (disturbed=yes): 330 or later, by D; disturbed A, B, C
    3 floor: 330 or later, by D
    Total: 2 places, 2 dated

    """
  expect run_dig("dates site", site) == CommandResult { stdout }
}

test "a mark that's neither yes nor no is refused" with scenarios {
  site = """
    layer 1 wall
    layer 2 fill disturbed=true
    layer 3 floor
    1 covers 2
    2 covers 3
    find A coin in 2 year=1971 Intrusive=y
    find B coin in 3 year=330 intrusive=no
    """
  stderr = """
    site:2: a layer's `disturbed` has to be `yes` or `no`, but this one has disturbed=true
    site:6: a find's `intrusive` has to be `yes` or `no`, but this one has intrusive=y

    """
  expect run_dig(each("dates site", "check site", "ask site 'at 1 | dated_by'"), site)
    == CommandResult { exit_code: 2, stderr }
}

test "a layer's intrusive and a find's disturbed are ordinary details" with scenarios {
  site = """
    layer 1 pit intrusive=perhaps
    layer 2 fill disturbed="Yes"
    layer 3 fill disturbed=NO
    layer 4 floor
    1 cuts 2
    2 equals 3
    3 covers 4
    find A coin in 3 year=330
    find B coin in 4 year=120 disturbed=partly intrusive="no"
    """
  stdout = """
    1 pit (intrusive=perhaps): 120 or later, by B
    2 fill (disturbed="Yes") = 3 fill (disturbed=NO): 120 or later, by B; disturbed A
    4 floor: 120 or later, by B
    Total: 3 places, 3 dated

    """
  expect run_dig("dates site", site) == CommandResult { stdout }
}

test "a catalogue number doesn't hide a year" with scenarios {
  ref = each("RIC #12", `"RIC"#12`, `"RIC"# 12`)
  site = "layer 1 fill\nfind A coin in 1 ref={ref} year=335\nfind B coin in 1 year=100"
  expect run_dig(each("ask site 'at 1 | finds | newest'", "dates site"), site)
    == CommandResult { exit_code: 2, stderr: "site:2: {messages.how_to_write_a_comment}\n" }
}

test "a line that's only a comment, or a script's comment, needs no spaces" with scenarios {
  site = "#Trench A\n  #north end\nlayer 1 fill phase=1..2 #\n"
    + "layer 2 floor phase=1\t#\tsee plan #4\n1 covers 2 # seen in section\n"
    + "find A coin in 1 ref=\"RIC #12\" year=335 # checked\nfind B coin in 1 year=100\n"
  script = """
    ask "Phase" all layers | where phase = "1..2" #as text
    ask "Late" all finds | where year = 330..340
    """
  stdout = """
    == Phase
    1 fill (phase=1..2)
        start at 1
    Total: 1 place

    == Late
    A coin (ref="RIC #12" year=335)
        start at A
    Total: 1 find

    """
  expect run_dig("run site script", site, script) == CommandResult { stdout }
}

test "a range of depths is refused" with scenarios {
  expect run_dig(
    "ask site 'all layers | where depth {each("= ", "!=")} 1..2'",
    "layer 1 fill depth=1.5",
  ) == CommandResult { exit_code: 2, stderr: "question:1:29: {messages.no_range_of("depth")}\n" }
}

test "finds that share their layer's evidence each show their own way to it" with scenarios {
  site = """
    layer 1 dump
    layer 2 pit
    layer 3 pit
    layer 4 floor
    layer 5 wall
    1 covers 2
    2 equals 3
    3 covers 4
    4 covers 5
    find P pot in 2
    find C1 coin in 3
    find C2 coin in 2
    find C3 coin in 1
    """
  script = """
    ask "With a pot" all finds | where kind = coin and has(found_in | finds | where kind = pot)
    ask "Near the wall" all layers | where has(below | repeat(covers) max 1 | where kind = wall)
    """
  stdout = """
    == With a pot
    C1 coin
        start at C1
        C1 was found in 3 (line 11)
        3 equals 2 (line 7)
        2 holds P (line 10)
        back to C1
    C2 coin
        start at C2
        C2 was found in 2 (line 12)
        2 holds P (line 10)
        back to C2
    Total: 2 finds

    == Near the wall
    1 dump
        start at 1
        1 covers 2 (line 6)
        2 equals 3 (line 7)
        3 covers 4 (line 8)
        4 covers 5 (line 9)
        back to 1
    2 pit = 3 pit
        start at 2
        2 equals 3 (line 7)
        3 covers 4 (line 8)
        4 covers 5 (line 9)
        back to 3
    Total: 2 places

    """
  expect run_dig("run site script", site, script) == CommandResult { stdout }
}
