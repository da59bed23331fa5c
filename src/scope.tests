import server/scenarios { CommandResult }
import ./main { run_dig }
import ./parser { complaint }
import ./repetition { two_walls }

test "a name has to be remembered on every way to its use" {
  walk = each(
    "back @w",
    "forget @w",
    "where at @w",
    "where year > @w.year",
    "maybe(remember @w) | back @w",
    "either(remember @w, covers) | back @w",
    "where has(remember @w) | back @w",
    "remember @w | forget @w | back @w",
    "remember @w | repeat(back @w | forget @w)",
    "repeat(covers) until not (kind = wall or at @w)",
  )
  expect complaint("at 104 | {walk}").ends_with(": a walker can get here without remembering @w")
}

test "a name may be remembered in all the branches, or in a repeat" {
  expect complaint("at 104 | either(remember @w, covers | remember @w) | back @w") == "accepted"
  expect complaint("at 104 | repeat(remember @w | covers) until at @w | back @w") == "accepted"
}

test "repeats that forget don't multiply the work of checking names" {
  walk = "remember @a | repeat(".repeat(40) + "covers" + " | remember @a | forget @a)".repeat(40)
  expect complaint("at 104 | {walk}") == "accepted"
}

// Each of these is sound if the walk W is, and keeps no name for it.
const forgetful_wrappers: List<Text> = [
  "remember @a | repeat(W | remember @a | forget @a)",
  "remember @b | repeat(either(W, cuts) | remember @b | forget @b) max 2",
  "remember @a | repeat(where has(W) | remember @a | forget @a)",
  "remember @c | repeat(repeat(cuts) until has(W) | remember @c | forget @c)",
]

test "names are soon checked, however deeply repeats are nested" (choices: [u8; 40]) {
  var walk = "covers"
  for choice in choices {
    walk = forgetful_wrappers[Int(choice) % forgetful_wrappers.size].replace("W", walk)
  }

  expect complaint("at 104 | {walk}") == "accepted"
}

test "a repeat needs the same names as its walk does when it's written twice" (choices: [u8; 7]) {
  uses = ["covers", "remember @a", "forget @a", "back @a", "remember @a | forget @a"]
  steps = choices.map(choice => uses[Int(choice) % uses.size])
  var repeated: Text = steps[0], written_twice: Text = steps[0]
  for level in 0..3 {
    before = steps[2 * level + 1]
    after = steps[2 * level + 2]
    repeated = "{before} | repeat({repeated}) | {after}"
    written_twice = "{before} | {written_twice} | {written_twice} | {after}"
    expect (complaint("at 104 | remember @a | {repeated}") == "accepted")
      == (complaint("at 104 | remember @a | {written_twice}") == "accepted")
  }
}

test "a question that may lack a name answers nothing" with scenarios {
  stderr = "question:1:34: a walker can get here without remembering @w\n"
  expect run_dig("ask site 'at 1 | maybe(remember @w) | back @w'", two_walls)
    == CommandResult { exit_code: 2, stderr }
}
