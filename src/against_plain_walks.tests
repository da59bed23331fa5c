// Compares the program's answers and routes with those of walkers that share no work.
import random
import ./asking
import ./grammars { about_finds, expand, limited_repeats }
import ./links
import ./parser
import ./plain_walks
import ./random_sites { draw_stack, write_records }
import ./records
import ./trials { draw_trials }
import ./walker { Walker }

fn expect_plain_routes(written: Str, asked: Str) {
  dig = records.read(written)
  question = parser.parse_question(dig, asked)
  plain = plain_walks.walk(question.walk, question.starts.map(id => Walker(dig, id)))
  expect (asked, asking.printed(asking.walkers(dig, asked))) == (asked, asking.printed(plain))
}

test "the routes are those of walkers that share no work" (seed: u64) {
  for trial in draw_trials(seed) {
    expect_plain_routes(write_records(trial.world), trial.question())
  }
}

test "the routes are the same when finds ask about their layers" (seed: u64) {
  var rng = random.new(seed)
  starts = ["all finds | remember @m", "at L0 | remember @m | maybe(below) | maybe(finds)"]
  for _ in 0..20 {
    written = draw_stack(edit rng, 5, 9)
    expect_plain_routes(
      written,
      "{starts[rng.below(2)]} | {expand(edit rng, "<nested>", about_finds, 5)}",
    )
  }
}

test "the routes are the same when a place is crowded" (seed: u64) {
  var rng = random.new(seed)
  written = draw_stack(edit rng, 3, 200)
  dig = records.read(written)
  expect dig.places(:layer).any(place => links.is_crowded(dig, place))

  walk = expand(edit rng, "found_in | <step> | <step>", about_finds, 2)
  expect_plain_routes(written, "all finds | first 9 | remember @m | {walk}")
}

test "the routes are the same when a crowd takes a repeat with a limit" (seed: u64) {
  var rng = random.new(seed)
  crowds = ["maybe(below)", "either(above, below)", "maybe(covers) | maybe(below | where year = 1)"]
  for _ in 0..20 {
    written = draw_stack(edit rng, 12, 6)
    start = "at L{rng.below(3)} | remember @m | {crowds[rng.below(crowds.size)]}"
    expect_plain_routes(written, "{start} | {expand(edit rng, "<repeat>", limited_repeats, 5)}")
  }
}

test "the routes are the same when walkers go a long way over old ground" (seed: u64) {
  var rng = random.new(seed)
  written = draw_stack(edit rng, 100, 0)
  body = ["covers", "either(cuts, covers)", "remember @m | covers", "covers | where has(covers)"]
  repeat = "repeat({body[rng.below(body.size)]}) max {30 + rng.below(40)}"
  expect_plain_routes(written, "at L0 | below | first 8 | {repeat}")
}

test "the routes are the same when a round only changes a walker's memory" {
  var rng = random.new(1)
  repeat = "repeat(either(remember @m, covers)) max {each(2..6)}"
  expect_plain_routes(draw_stack(edit rng, 12, 0), "at L0 | remember @m | below | {repeat}")
}
