import ./random_sites { number_of, write_records }
import ./trials { draw_trials, read_heading }

// Whether the cited line of the records says what a step of a route says.
fn is_supported(a: Str, verb: Str, b: Str, cited: Str) -> Bool {
  match verb {
    "covers" | "cuts" => cited == "{a} {verb} {b}"
    "is covered by" => cited == "{b} covers {a}"
    "is cut by" => cited == "{b} cuts {a}"
    "equals" => cited == "{a} equals {b}" or cited == "{b} equals {a}"
    "holds" => cited.starts_with("find {b} coin in {a} ")
    "was found in" => cited.starts_with("find {a} coin in {b} ")
    else => false
  }
}

test "each printed route leads from a start to its answer, by the lines that it cites" (seed: u64) {
  for trial in draw_trials(seed) {
    written = write_records(trial.world)
    for printed in trial.printed_answers() {
      steps = printed.lines().map(text => text.words().list())
      ["start", "at", start] = steps[1] else panic("no start in {printed}")
      expect trial.starts.has(number_of(start))

      var here: Str = start, visited: List<Str> = [start]
      for step in steps[2..] {
        if step is ["back", "to", earlier] {
          expect visited.has(earlier)
          here = earlier
          continue
        }

        // The step reads like "L1 is cut by L2 (line 7)".
        end = step[step.size - 3]
        line_number = try step[step.size - 1].trim_suffix(")").to_int()
        expect step[0] == here
        expect is_supported(
          here,
          step[1..step.size - 3].join(" "),
          end,
          written.lines()[line_number - 1],
        )
        here = end
        visited.push(end)
      }

      expect trial.world.places[number_of(here)] == read_heading(printed).place
    }
  }
}
