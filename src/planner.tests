import ./bypass
import ./parser

// The walk of each `where has(…)` among the steps of a script's first question.
fn has_walks(text: Str) -> List<Nested> {
  var walks = List<Nested>()
  for step in plan_walk(parser.parse_script(bypass.load(), text)[0].walk) {
    if step is :act(:filter(:has(walk))) { walks.push(walk) }
  }

  walks
}

test "a nested walk has the names of all the walks inside it, and no others" {
  text = "let a = back @x let b = back @y "
    + "ask at 104 | remember @x | remember @y | remember @z | where has(each(a | where has(back @z)))"
  expect has_walks(text).map(walk => walk.names) == [Set.of(["x", "z"])]
}

test "the uses of a named walk share an id, and other walks don't" {
  walks = has_walks("let a = where has(covers) ask at 104 | a | where has(cuts) | a")
  expect walks[0].id == walks[2].id and walks[0].id != walks[1].id
}
