// These tests run the real main on a simulated machine.
import server/scenarios { CommandResult, run_command, start_command, write_file }
import ./bypass

const looped = """
  layer 1 wall
  layer 2 floor
  layer 3 floor
  1 covers 2
  3 equals 2
  3 cuts 1
  find C coin in 3 year=100
  """

const loop_report = """
  looped: contradictory loop among 1, 2, 3
      start at 1
      1 covers 2 (line 4)
      2 equals 3 (line 5)
      3 cuts 1 (line 6)

  """

fn with_tool(scene: fn()) {
  scenarios.run(main, autostart: false, () => {
    write_file("bypass", bypass.contents)
    write_file("looped", looped)
    scene()
  })
}

test "check sums up sound records" with scenarios {
  with_tool(() => {
    expect run_command("check bypass")
      == CommandResult { stdout: "14 layers in 11 places, 6 finds, 0 contradictions\n" }
  })
}

test "check shows a loop, link by link" with scenarios {
  with_tool(() => {
    stdout = loop_report + "3 layers in 2 places, 1 find, 1 contradiction\n"
    expect run_command("check looped") == CommandResult { exit_code: 1, stdout }
  })
}

test "records that can't be used are explained" with scenarios {
  with_tool(() => {
    write_file("bad", "\u{feff}layer 1 wall\r\n1 covers 2, 3\r\n")
    stderr = "bad:2: there is no layer 2\nbad:2: there is no layer 3\n"
    expect run_command("check bad") == CommandResult { exit_code: 2, stderr }
    expect run_command("check x")
      == CommandResult { exit_code: 2, stderr: "dig: x: no such file or folder\n" }
  })
}

test "a reader that goes away ends the tool with 141" with scenarios {
  with_tool(() => {
    process = start_command("check bypass")
    process.close_output()
    expect process.wait_for_exit(1m) == 141
  })
}
