import ./bypass { names, routes }

test "back returns to a remembered place, and the route shows it" {
  expect routes("at 104 | remember @w | covers | finds | back @w | covered_by")
    == ["104 105 SF3 104 101"]
  expect routes("at 104 | remember @w | back @w") == ["104"]
}

test "remembering a name again replaces it" {
  expect names("at 101 | remember @p | covers | remember @p | covers | back @p") == "104"
}

test "a remembered place is recognized at any of its layers" {
  expect names("at 201 | remember @f | covers | covered_by | where at @f") == "105"
  expect names("at 104 | remember @w | covers | covered_by | where not at @w") == "100"
}

test "details can be compared with those of a remembered find" {
  // SF2 is residual, since it lies above a coin that's newer than it is.
  expect names(
    "all finds | remember @c | where has(found_in | below | finds | where year > @c.year)"
  ) == "SF2"
}

test "walkers with different memories stay apart until they forget" {
  question = "at 104, 203 | remember @w | below | finds | where year < 0"
  expect names(question) == "SF6 SF6"
  expect names("{question} | forget @w") == "SF6"
}

test "the order of remembering doesn't keep walkers apart" {
  expect names("at 104 | either(remember @a | remember @b, remember @b | remember @a)") == "104"
}

test "what a scout remembers stays with the scout" {
  expect names("at 104 | remember @p | where has(covers | remember @p) | covers | back @p") == "104"
}
