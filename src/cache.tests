import random
import ./asking
import ./bypass
import ./filter
import ./flow
import ./model
import ./parser
import ./planner
import ./random_sites { write_records }
import ./random_walks
import ./records
import ./small_site { layer_count }

test "a walk's answers are kept only if there's room for them all" {
  dig = bypass.load()
  walk =
    planner.plan_walk(parser.parse_question(dig, "at 104 | each(below | finds | first 3)").walk)
  room = each(0..20)
  var cache = Cache { site: dig, room_for_moves: room }
  for _ in 0..4 {
    found = flow.gather(walk, [Walker(dig, try dig.id_of("104"))], edit cache)
    expect found.map(answer => dig.name(answer.route.end())) == ["SF3", "SF4", "SF5"]
  }

  // The first two answers take five moves, and any room that's left will do for the last.
  expect cache.answers.size == Int(room > 5)
}

// These reach the same states by different layers, and each of them comes three times.
fn crowd_in(dig: Frozen<Site>) -> List<Walker> {
  starts = List.filled_by(layer_count * 3, n => Walker(dig, n % layer_count).remembering("m0"))
  crowd = starts + starts.flat_map(start => start.follow(route.downward + route.upward))
  crowd.map(arrival => arrival.remembering("m1"))
}

test "a walker's evidence is the same whoever has asked before it" (seed: u64) {
  var rng = random.new(seed)
  for _ in 0..10 {
    dig = records.read(write_records(model.draw_world(edit rng)))
    walk = random_walks.write_walk(random_walks.draw_walk(edit rng, 1))
    question = parser.parse_question(dig, "at L0 | remember @m0 | remember @m1 | where has({walk})")
    :act(:filter(condition)) =
      planner.plan_walk(question.walk)[2] else panic("the third step is the filter")

    var seasoned = Cache(dig)
    for candidate in crowd_in(dig) {
      var fresh = Cache(dig)
      expect filter.apply(condition, candidate, edit seasoned)?.route.moves()
        == filter.apply(condition, candidate, edit fresh)?.route.moves()
    }
  }
}

test "a walker's answers and routes are the same whoever has chosen before it" (seed: u64) {
  var rng = random.new(seed)
  for _ in 0..10 {
    dig = records.read(write_records(model.draw_world(edit rng)))
    walk = random_walks.write_walk(random_walks.draw_walk(edit rng, 1))
    choice = ["newest", "first 3"][rng.below(2)]
    question =
      parser.parse_question(dig, "at L0 | remember @m0 | remember @m1 | each({walk} | {choice})")
    planned = planner.plan_walk(question.walk[2..])

    var seasoned = Cache(dig)
    for candidate in crowd_in(dig) {
      var fresh = Cache(dig)
      expect asking.printed(flow.gather(planned, [candidate], edit seasoned))
        == asking.printed(flow.gather(planned, [candidate], edit fresh))
    }
  }
}
