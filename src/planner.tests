import server/scenarios { CommandResult }
import ./bypass
import ./main { run_dig }
import ./parser

// The walk of each `where has(…)` among the steps of a script's first question.
fn has_walks(text: Str) -> List<Nested> {
  var walks = List<Nested>()
  for step in plan_walk(parser.parse_script(bypass.load(), text)[0].walk) {
    if step is :act(:filter(:has(walk))) { walks.push(walk) }
  }

  walks
}

test "a nested walk has the names of all the walks inside it, and no others" {
  text = "let a = back @x let b = back @y "
    + "ask at 104 | remember @x | remember @y | remember @z | where has(each(a | where has(back @z)))"
  expect has_walks(text).map(walk => walk.names) == [Set.of(["x", "z"])]
}

test "the uses of a named walk share an id, and other walks don't" {
  walks = has_walks("let a = where has(covers) ask at 104 | a | where has(cuts) | a")
  expect walks[0].id == walks[2].id and walks[0].id != walks[1].id
}

test "finds that share their layer's evidence each show their own way to it" with scenarios {
  site = """
    layer 1 dump
    layer 2 pit
    layer 3 pit
    layer 4 floor
    layer 5 wall
    1 covers 2
    2 equals 3
    3 covers 4
    4 covers 5
    find P pot in 2
    find C1 coin in 3
    find C2 coin in 2
    find C3 coin in 1
    """
  script = """
    ask "With a pot" all finds | where kind = coin and has(found_in | finds | where kind = pot)
    ask "Near the wall" all layers | where has(below | repeat(covers) max 1 | where kind = wall)
    """
  stdout = """
    == With a pot
    C1 coin
        start at C1
        C1 was found in 3 (line 11)
        3 equals 2 (line 7)
        2 holds P (line 10)
        back to C1
    C2 coin
        start at C2
        C2 was found in 2 (line 12)
        2 holds P (line 10)
        back to C2
    Total: 2 finds

    == Near the wall
    1 dump
        start at 1
        1 covers 2 (line 6)
        2 equals 3 (line 7)
        3 covers 4 (line 8)
        4 covers 5 (line 9)
        back to 1
    2 pit = 3 pit
        start at 2
        2 equals 3 (line 7)
        3 covers 4 (line 8)
        4 covers 5 (line 9)
        back to 3
    Total: 2 places

    """
  expect run_dig("run site script", site, script) == CommandResult { stdout }
}

test "a find that shares its layer's ranking or branches still has its own evidence"
    with scenarios {
  site = """
    layer 1 fill
    layer 2 floor
    1 covers 2
    find A coin in 1 year=120
    find B coin in 1 year=388
    find C coin in 1 year=270
    find D coin in 2 year=335
    find P pot in 2 year=100..200
    """
  script = """
    ask "Older than a find below" all finds | remember @f
      | where has(found_in | below | finds | newest | where year > @f.year)
    ask "A pot, or with one" all finds | where has(maybe(found_in | finds) | where kind = pot)
    """
  stdout = """
    == Older than a find below
    A coin (year=120), @f is A
        start at A
        A was found in 1 (line 4)
        1 covers 2 (line 3)
        2 holds D (line 7)
        back to A
    C coin (year=270), @f is C
        start at C
        C was found in 1 (line 6)
        1 covers 2 (line 3)
        2 holds D (line 7)
        back to C
    Total: 2 finds

    == A pot, or with one
    D coin (year=335)
        start at D
        D was found in 2 (line 7)
        2 holds P (line 8)
        back to D
    P pot (year=100..200)
        start at P
    Total: 2 finds

    """
  expect run_dig("run site script", site, script) == CommandResult { stdout }
}
