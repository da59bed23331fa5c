import server/scenarios { CommandResult }
import ./main { run_dig }

test "each find of a crowded layer has its own answer and route" with scenarios {
  site = List.filled_by(70, n => "find C{n + 1} coin in 1\n").join("") + "layer 1 pit\n"
  question = "at C70, C2, C1 | remember @f | each(found_in | finds | where not at @f | first 1)"
  stdout = """
    C1 coin, @f is C70
        start at C70
        C70 was found in 1 (line 70)
        1 holds C1 (line 1)
    C1 coin, @f is C2
        start at C2
        C2 was found in 1 (line 2)
        1 holds C1 (line 1)
    C2 coin, @f is C1
        start at C1
        C1 was found in 1 (line 1)
        1 holds C2 (line 2)
    Total: 2 finds

    """
  expect run_dig("ask site '{question}'", site) == CommandResult { stdout }
}
