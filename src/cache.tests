import ./bypass
import ./flow
import ./parser
import ./planner

test "a walk's answers are kept only if there's room for them all" {
  dig = bypass.load()
  walk =
    planner.plan_walk(parser.parse_question(dig, "at 104 | each(below | finds | first 3)").walk)
  room = each(0..20)
  var cache = Cache { site: dig, room_for_moves: room }
  for _ in 0..4 {
    found = flow.gather(walk, [Walker(dig, try dig.id_of("104"))], edit cache)
    expect found.map(answer => dig.name(answer.route.end())) == ["SF3", "SF4", "SF5"]
  }

  // The first two answers take five moves, and any room that's left will do for the last.
  expect cache.answers.size == Int(room > 5)
}
