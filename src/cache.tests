import ./bypass
import ./flow { Flow }
import ./parser
import ./planner

test "a walk's answers are kept only if there's room for them all" {
  dig = bypass.load()
  walk =
    planner.plan_walk(parser.parse_question(dig, "at 104 | each(below | finds | first 3)").walk)
  room = each(0..20)
  var cache = Cache { site: dig, room_for_moves: room }
  for _ in 0..4 {
    var answers = Flow(walk, [Walker(dig, try dig.id_of("104"))]), found = List<Text>()
    while answers.next(edit cache) is some(answer) { found.push(dig.name(answer.route.end())) }
    expect found == ["SF3", "SF4", "SF5"]
  }

  // The first two answers take five moves, and any room that's left will do for the last.
  expect cache.answers.size == Int(room > 5)
}
