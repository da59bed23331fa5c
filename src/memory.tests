import server/scenarios { CommandResult }
import ./bypass { names, routes }
import ./main { run_dig }
import ./repetition { two_walls }

test "back returns to a remembered place, and the route shows it" {
  expect routes("at 104 | remember @w | covers | finds | back @w | covered_by")
    == ["104 105 SF3 104 101"]
  expect routes("at 104 | remember @w | back @w") == ["104"]
}

test "remembering a name again replaces it" {
  expect names("at 101 | remember @p | covers | remember @p | covers | back @p") == "104"
}

test "a remembered place is recognized at any of its layers" {
  expect names("at 201 | remember @f | covers | covered_by | where at @f") == "105"
  expect names("at 104 | remember @w | covers | covered_by | where not at @w") == "100"
}

test "details can be compared with those of a remembered find" {
  // SF2 is residual, since it lies above a coin that's newer than it is.
  expect names(
    "all finds | remember @c | where has(found_in | below | finds | where year > @c.year)"
  ) == "SF2"
}

test "walkers with different memories stay apart until they forget" {
  question = "at 104, 203 | remember @w | below | finds | where year < 0"
  expect names(question) == "SF6 SF6"
  expect names("{question} | forget @w") == "SF6"
}

test "the order of remembering doesn't keep walkers apart" {
  expect names("at 104 | either(remember @a | remember @b, remember @b | remember @a)") == "104"
}

test "what a scout remembers stays with the scout" {
  expect names("at 104 | remember @p | where has(covers | remember @p) | covers | back @p") == "104"
}

test "a memory is printed with its answer, and so is the way back to it" with scenarios {
  script = """
    ask "Counted once" at 2, 3 | remember @top | either(covers, cuts) | finds
    ask "There and back" at 2 | remember @top | covers | finds | back @top | forget @top | maybe(covered_by)
    """
  stdout = """
    == Counted once
    A coin (year=330), @top is 2
        start at 2
        2 covers 4 (line 9)
        4 holds A (line 14)
    A coin (year=330), @top is 3
        start at 3
        3 cuts 5 (line 10)
        5 holds A (line 16)
    Total: 1 find

    == There and back
    2 wall
        start at 2
        2 covers 4 (line 9)
        4 holds A (line 14)
        back to 2
    1 topsoil
        start at 2
        2 covers 4 (line 9)
        4 holds A (line 14)
        back to 2
        2 is covered by 1 (line 8)
    Total: 2 places

    """
  expect run_dig("run site script", two_walls, script) == CommandResult { stdout }
}
