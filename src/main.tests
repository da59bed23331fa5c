// These tests run the real main on a simulated machine.
import server/scenarios { CommandResult, run_command, start_command, write_file }
import ./bypass

const dating_script: [u8] = embed "../examples/dating.walk"
const dating_output: [u8] = embed "../examples/dating.out"

const looped = """
  layer 1 wall
  layer 2 floor
  layer 3 floor
  1 covers 2
  3 equals 2
  3 cuts 1
  find C coin in 3 year=100
  """

fn loop_report(file_name: Str) -> Text {
  """
    {file_name}: contradictory loop among 1, 2, 3
        start at 1
        1 covers 2 (line 4)
        2 equals 3 (line 5)
        3 cuts 1 (line 6)

    """
}

fn on_machine(scene: fn()) { scenarios.run(main, autostart: false, scene) }

// Runs one command, on a machine that has the files `site` and `script`.
pub fn run_dig(arguments: Str, site: [u8], script: [u8] = "") -> CommandResult {
  var outcome = CommandResult {}
  on_machine(() => {
    write_file("site", site)
    write_file("script", script)
    outcome = run_command(arguments)
  })

  outcome
}

test "check sums up sound records" with scenarios {
  expect run_dig("check site", bypass.contents)
    == CommandResult { stdout: "14 layers in 11 places, 6 finds, 0 contradictions\n" }
}

test "check shows a loop, link by link" with scenarios {
  on_machine(() => {
    write_file("looped", looped)
    stdout = loop_report("looped") + "3 layers in 2 places, 1 find, 1 contradiction\n"
    expect run_command("check looped") == CommandResult { exit_code: 1, stdout }
  })
}

test "records that can't be used are explained" with scenarios {
  on_machine(() => {
    write_file("bad", "\u{feff}layer 1 wall\r\n1 covers 2, 3\r\n")
    stderr = "bad:2: there is no layer 2\nbad:2: there is no layer 3\n"
    expect run_command("check bad") == CommandResult { exit_code: 2, stderr }
    expect run_command("check x")
      == CommandResult { exit_code: 2, stderr: "dig: x: no such file or folder\n" }
  })
}

test "a reader that goes away ends the tool with 141" with scenarios {
  on_machine(() => {
    write_file("site", bypass.contents)
    process = start_command("check site")
    process.close_output()
    expect process.wait_for_exit(1m) == 141
  })
}

test "a loop is reported even if the question doesn't touch it" with scenarios {
  stdout = "C coin (year=100)\n    start at C\nTotal: 1 find\n"
  expect run_dig("ask site 'all finds'", looped)
    == CommandResult { exit_code: 1, stdout, stderr: loop_report("site") }
}

test "a mistake in a question is located" with scenarios {
  expect run_dig("ask site 'at 104 | cover'", bypass.contents)
    == CommandResult { exit_code: 2, stderr: "question:1:10: there is no step `cover`\n" }
}

test "run answers each question in a script" with scenarios {
  expect run_dig("run site script", bypass.contents, dating_script)
    == CommandResult { stdout: dating_output.utf8_lossy() }
}

test "a script with a mistake answers nothing" with scenarios {
  expect run_dig("run site script", bypass.contents, "ask at 104\nask at 999\n")
    == CommandResult { exit_code: 2, stderr: "script:2:8: there is no layer or find 999\n" }
}

test "a comment ends at a carriage return" with scenarios {
  site = "# Trench A\rlayer 1 wall\r1 covers 1\r"
  result = run_dig("check site", site)
  expect result.stdout.ends_with("1 layer in 1 place, 0 finds, 1 contradiction\n")
  expect result.exit_code == 1
}

table LineEnd | text: Str {
  lf          | "\n"
  cr_lf       | "\r\n"
  cr          | "\r"
  line        | "\u{2028}"
  paragraph   | "\u{2029}"
}

// Puts a comment on each line, and ends the lines in these ways in turn.
fn with_line_ends(text: Str, ends: [LineEnd]) -> Text {
  var written = ""
  for at, line in text.lines() { written.add("{line} # seen{ends[at % ends.size].text}") }
  written
}

test "it makes no difference how lines end" (ends: [LineEnd; 3]) with scenarios {
  site = with_line_ends(bypass.contents.utf8_lossy(), ends)
  script = with_line_ends(dating_script.utf8_lossy(), ends)
  expect run_dig("run site script", site, script)
    == CommandResult { stdout: dating_output.utf8_lossy() }

  question = with_line_ends("at 104\n| below\n| finds\n| cover", ends)
  expect run_dig("ask site '{question}'", site).stderr == "question:4:3: there is no step `cover`\n"
}
