import server/scenarios { CommandResult }
import ./bypass
import ./main { run_dig }
import ./random_sites { number_of, write_records }
import ./trials { draw_trials, read_heading }

test "ask prints each answer with its route" with scenarios {
  stdout = """
    SF4 coin (year=119 ruler=Hadrian)
        start at 105
        105 covers 106 (line 17)
        106 holds SF4 (line 23)
    SF5 coin (year=335 ruler="Constantine I")
        start at 105
        105 equals 201 (line 43)
        201 covers 202 (line 33)
        202 holds SF5 (line 39)
    Total: 2 finds

    """
  expect run_dig("ask site 'at 105 | covers | finds'", bypass.contents) == CommandResult { stdout }
  expect run_dig("ask site 'at 107 | covers'", bypass.contents)
    == CommandResult { stdout: "No answers\n" }
}

test "a place is shown with all its layers" with scenarios {
  stdout = """
    105 floor (trench=A) = 201 floor (trench=B)
        start at SF3
        SF3 was found in 105 (line 22)
    Total: 1 place

    """
  expect run_dig("ask site 'at SF3 | found_in'", bypass.contents) == CommandResult { stdout }
}

test "a find that's reached with two memories is counted once" with scenarios {
  stdout = """
    SF3 brooch (grams=12.5), @top is 104
        start at 104
        104 covers 105 (line 16)
        105 holds SF3 (line 22)
    SF3 brooch (grams=12.5), @top is 100 = 200
        start at 200
        200 covers 201 (line 32)
        201 holds SF3 (line 38)
    Total: 1 find

    """
  expect run_dig(
    "ask site 'at 104, 200 | remember @top | covers | finds | where grams'",
    bypass.contents,
  ) == CommandResult { stdout }
}

test "the records can't control the terminal" with scenarios {
  expect run_dig("ask site 'at 1'", "layer 1 \"a\u{1b}[2J\"").stdout
    .starts_with("1 \"a\u{fffd}[2J\"\n")
}

// Whether the cited line of the records says what a step of a route says.
fn is_supported(a: Str, verb: Str, b: Str, cited: Str) -> Bool {
  match verb {
    "covers" | "cuts" => cited == "{a} {verb} {b}"
    "is covered by" => cited == "{b} covers {a}"
    "is cut by" => cited == "{b} cuts {a}"
    "equals" => cited == "{a} equals {b}" or cited == "{b} equals {a}"
    "holds" => cited.starts_with("find {b} coin in {a} ")
    "was found in" => cited.starts_with("find {a} coin in {b} ")
    else => false
  }
}

test "each printed route leads from a start to its answer, by the lines that it cites" (seed: u64) {
  for trial in draw_trials(seed) {
    written = write_records(trial.world)
    for printed in trial.printed_answers() {
      steps = printed.lines().map(text => text.words().list())
      ["start", "at", start] = steps[1] else panic("no start in {printed}")
      expect trial.starts.has(number_of(start))

      var here: Str = start, visited: List<Str> = [start]
      for step in steps[2..] {
        if step is ["back", "to", earlier] {
          expect visited.has(earlier)
          here = earlier
          continue
        }

        // The step reads like "L1 is cut by L2 (line 7)".
        end = step[step.size - 3]
        line_number = try step[step.size - 1].trim_suffix(")").to_int()
        expect step[0] == here
        expect is_supported(
          here,
          step[1..step.size - 3].join(" "),
          end,
          written.lines()[line_number - 1],
        )
        here = end
        visited.push(end)
      }

      expect trial.world.places[number_of(here)] == read_heading(printed).place
    }
  }
}
