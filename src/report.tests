// Asks random questions about random sites, which often have loops, and checks the printed answers.
import random { Rng }
import ./asking
import ./cache { Cache }
import ./date_table
import ./filter
import ./flow
import ./links
import ./loops
import ./model { World, find_count }
import ./parser
import ./plain_walks
import ./planner
import ./random_walks { Step }
import ./records
import ./route
import ./small_site { layer_count }
import ./walker { Walker }

fn name_of(number: Int) -> Text {
  if number < layer_count { "L{number}" } else { "F{number}" }
}

fn number_of(name: Str) -> Int {
  name[1..].to_int() else panic("{name} isn't a generated name")
}

fn write_years(given: model.Years?) -> Text {
  years = given else return ""
  if years.first == years.last { "year={years.first}" } else { "year={years.first}..{years.last}" }
}

fn write_records(world: World) -> Text {
  var details = world.years.map(given => write_years(given))
  for marked in Set.of(world.marked_disturbed) { details[marked].add(" disturbed=yes") }

  var text = small_site.write_layers(world.facts, details)
  for find, layer in world.find_layers {
    number = layer_count + find
    intrusive = if world.intrusive.has(number) { "intrusive=yes" } else { "" }
    text.add("find {name_of(number)} coin in L{layer} {details[number]} {intrusive}\n")
  }

  text
}

data Trial { world: World, starts: List<Int>, walk: List<Step> }

fn draw_trials(seed: u64) -> List<Trial> {
  var rng = random.new(seed)
  List.filled_by(40, _ => Trial {
    world: model.draw_world(edit rng),
    starts: List.filled_by(1 + rng.below(6), _ => Int(rng.below(layer_count + find_count))),
    walk: random_walks.draw_walk(edit rng, 2),
  })
}

fn Trial.question(self) -> Text {
  "at {@starts.map(name_of).join(", ")} | remember @m0 | remember @m1 | {random_walks.write_walk(@walk)}"
}

fn Trial.printed_answers(self) -> List<Text> {
  asking.printed(asking.walkers(records.read(write_records(@world)), @question()))
}

// Reads a heading such as "L1 fill = L2 fill, @m0 is L0, @m1 is F7".
fn read_heading(printed: Str) -> model.Walker {
  parts = printed.lines()[0].split(',').map(part => part.words().list())
  var slots: [Int?; 2] = [none, none]
  for mark in parts[1..] { slots[number_of(mark[0][1..])] = number_of(mark[2]) }
  model.Walker { place: number_of(parts[0][0]), slots }
}

fn Trial.expect_model_answers(self) {
  places = @starts.map(start => @world.places[start])
  starts = places.map(place => model.Walker { place, slots: [place, place] })
  expect @printed_answers().map(printed => read_heading(printed)) == @world.walk(@walk, starts)
}

test "the answers are the model's, in the same order" (seed: u64) {
  for trial in draw_trials(seed) { trial.expect_model_answers() }
}

// Only walkers with the same memory share work in a nested walk, so these all come from one start.
test "the answers are the model's when a crowd takes a nested walk" (seed: u64) {
  var rng = random.new(seed)
  spread_out = Step.repeat([:either([:above], [:below])], none, none)
  for _ in 0..100 {
    world = model.draw_world(edit rng)
    walk: List<Step> = [spread_out] + random_walks.draw_nested_steps(edit rng)
    Trial { world, starts: [rng.below(layer_count)], walk }.expect_model_answers()
  }
}

// These reach the same states by different layers, and each of them comes three times.
fn crowd_in(dig: Frozen<Site>) -> List<Walker> {
  starts = List.filled_by(layer_count * 3, n => Walker(dig, n % layer_count).remembering("m0"))
  crowd = starts + starts.flat_map(start => start.follow(route.downward + route.upward))
  crowd.map(arrival => arrival.remembering("m1"))
}

test "a walker's evidence is the same whoever has asked before it" (seed: u64) {
  var rng = random.new(seed)
  for _ in 0..10 {
    dig = records.read(write_records(model.draw_world(edit rng)))
    walk = random_walks.write_walk(random_walks.draw_walk(edit rng, 1))
    question = parser.parse_question(dig, "at L0 | remember @m0 | remember @m1 | where has({walk})")
    :act(:filter(condition)) =
      planner.plan_walk(question.walk)[2] else panic("the third step is the filter")

    var seasoned = Cache(dig)
    for candidate in crowd_in(dig) {
      var fresh = Cache(dig)
      expect filter.apply(condition, candidate, edit seasoned)?.route.moves()
        == filter.apply(condition, candidate, edit fresh)?.route.moves()
    }
  }
}

// Whether the cited line of the records says what a step of a route says.
fn is_supported(a: Str, verb: Str, b: Str, cited: Str) -> Bool {
  match verb {
    "covers" | "cuts" => cited == "{a} {verb} {b}"
    "is covered by" => cited == "{b} covers {a}"
    "is cut by" => cited == "{b} cuts {a}"
    "equals" => cited == "{a} equals {b}" or cited == "{b} equals {a}"
    "holds" => cited.starts_with("find {b} coin in {a} ")
    "was found in" => cited.starts_with("find {a} coin in {b} ")
    else => false
  }
}

test "each printed route leads from a start to its answer, by the lines that it cites" (seed: u64) {
  for trial in draw_trials(seed) {
    written = write_records(trial.world)
    for printed in trial.printed_answers() {
      steps = printed.lines().map(text => text.words().list())
      ["start", "at", start] = steps[1] else panic("no start in {printed}")
      expect trial.starts.has(number_of(start))

      var here: Str = start, visited: List<Str> = [start]
      for step in steps[2..] {
        if step is ["back", "to", earlier] {
          expect visited.has(earlier)
          here = earlier
          continue
        }

        // The step reads like "L1 is cut by L2 (line 7)".
        end = step[step.size - 3]
        line_number = try step[step.size - 1].trim_suffix(")").to_int()
        expect step[0] == here
        expect is_supported(
          here,
          step[1..step.size - 3].join(" "),
          end,
          written.lines()[line_number - 1],
        )
        here = end
        visited.push(end)
      }

      expect trial.world.places[number_of(here)] == read_heading(printed).place
    }
  }
}

test "the random questions aren't trivial" {
  var with_several = 0
  for seed in 0..10 {
    with_several += draw_trials(u64(seed)).count(trial => trial.printed_answers().size > 1)
  }

  expect with_several > 100
}

test "a walker's answers and routes are the same whoever has chosen before it" (seed: u64) {
  var rng = random.new(seed)
  for _ in 0..10 {
    dig = records.read(write_records(model.draw_world(edit rng)))
    walk = random_walks.write_walk(random_walks.draw_walk(edit rng, 1))
    choice = ["newest", "first 3"][rng.below(2)]
    question =
      parser.parse_question(dig, "at L0 | remember @m0 | remember @m1 | each({walk} | {choice})")
    planned = planner.plan_walk(question.walk[2..])

    var seasoned = Cache(dig)
    for candidate in crowd_in(dig) {
      var fresh = Cache(dig)
      expect asking.printed(flow.gather(planned, [candidate], edit seasoned))
        == asking.printed(flow.gather(planned, [candidate], edit fresh))
    }
  }
}

fn expect_plain_routes(written: Str, asked: Str) {
  dig = records.read(written)
  question = parser.parse_question(dig, asked)
  plain = plain_walks.walk(question.walk, question.starts.map(id => Walker(dig, id)))
  expect (asked, asking.printed(asking.walkers(dig, asked))) == (asked, asking.printed(plain))
}

test "the routes are those of walkers that share no work" (seed: u64) {
  for trial in draw_trials(seed) {
    expect_plain_routes(write_records(trial.world), trial.question())
  }
}

// A stack of layers with some odd links, and finds that are mostly in a few of them.
fn draw_stack(edit rng: Rng, layers: Int, finds: Int) -> Text {
  var lines = List<Text>()
  for n in 0..layers {
    lines.push("layer L{n} {if n % 3 == 0 { "wall" } else { "fill" }} year={rng.below(3)}")
    if n > 0 {
      lines.push("L{n - 1} {if rng.below(8) == 0 { "equals" } else { "covers" }} L{n}")
    }
  }

  for _ in 0..rng.below(5) {
    verb = ["covers", "cuts", "equals"][rng.below(3)]
    lines.push("L{rng.below(layers)} {verb} L{rng.below(layers)}")
  }

  for n in 0..finds {
    kind = if rng.below(3) == 0 { "pot" } else { "coin" }
    lines.push("find F{n} {kind} in L{rng.below(1 + rng.below(layers))} year={rng.below(3)}")
  }

  if rng.below(2) == 0 { rng.shuffle(edit lines) }
  lines.join("\n")
}

// Replaces each capital letter that `grammar` has with one of its choices, and so on. The first
// choices have to come to an end, since they're taken once the depth has run out.
fn expand(edit rng: Rng, text: Str, grammar: Map<Char, List<Text>>, depth: Int) -> Text {
  var expanded = ""
  for c in text.chars {
    choices = grammar.get(c) else {
      expanded.push_char(c)
      continue
    }

    choice = choices[if depth <= 0 { 0 } else { rng.below(choices.size) }]
    expanded.add(expand(edit rng, choice, grammar, depth - 1))
  }

  expanded
}

const about_finds: Map<Char, List<Text>> = Map.of_pairs([
  (
    'N',
    [
      "where has(W)",
      "where not has(W)",
      "each(W)",
      "maybe(W)",
      "either(W, W)",
      "where has(W | B)",
      "each(W | B)",
      "each(W | B | T)",
      "where has(W | B | T)",
      "repeat(W) max 2",
      "repeat(maybe(found_in)) until has(W)",
    ],
  ),
  ('W', ["found_in | S", "G | S", "G | S | S", "G | S | T", "T | G | S", "N | S", "S", "G"]),
  ('G', ["found_in", "maybe(found_in)", "either(found_in, found_in)", "each(found_in)"]),
  ('S', ["finds", "finds | T", "below | finds", "covers", "maybe(above)", "dated_by", "T", "N"]),
  ('B', ["newest", "oldest", "first 1", "first 3"]),
  (
    'T',
    [
      "where kind = pot",
      "where year > @m.year",
      "where not at @m",
      "remember @m",
      "back @m",
      "where has(finds)",
      "B",
    ],
  ),
])

test "the routes are the same when finds ask about their layers" (seed: u64) {
  var rng = random.new(seed)
  starts = ["all finds | remember @m", "at L0 | remember @m | maybe(below) | maybe(finds)"]
  for _ in 0..20 {
    written = draw_stack(edit rng, 5, 9)
    expect_plain_routes(written, "{starts[rng.below(2)]} | {expand(edit rng, "N", about_finds, 5)}")
  }
}

test "the routes are the same when a place is crowded" (seed: u64) {
  var rng = random.new(seed)
  written = draw_stack(edit rng, 3, 200)
  dig = records.read(written)
  expect dig.places(:layer).any(place => links.is_crowded(dig, place))

  walk = expand(edit rng, "found_in | S | S", about_finds, 2)
  expect_plain_routes(written, "all finds | first 9 | remember @m | {walk}")
}

const limited_repeats: Map<Char, List<Text>> = Map.of_pairs([
  ('R', ["repeat(W) max K", "repeat(W) max K", "repeat(W) max K until C"]),
  ('K', ["2", "1", "3", "4", "6", "99"]),
  ('W', ["covers", "S", "S | S", "either(S, S)", "S | where C"]),
  (
    'S',
    [
      "covers",
      "covers",
      "either(covers, cuts)",
      "covered_by",
      "maybe(covers)",
      "below",
      "R",
      "maybe(finds | found_in)",
      "remember @m | covers",
      "maybe(back @m)",
      "covers | first 1",
    ],
  ),
  ('C', ["kind = fill", "kind = wall", "has(covers)", "not at @m", "has(covers | back @m)"]),
])

test "the routes are the same when a crowd takes a repeat with a limit" (seed: u64) {
  var rng = random.new(seed)
  crowds = ["maybe(below)", "either(above, below)", "maybe(covers) | maybe(below | where year = 1)"]
  for _ in 0..20 {
    written = draw_stack(edit rng, 12, 6)
    start = "at L{rng.below(3)} | remember @m | {crowds[rng.below(crowds.size)]}"
    expect_plain_routes(written, "{start} | {expand(edit rng, "R", limited_repeats, 5)}")
  }
}

test "the routes are the same when walkers go a long way over old ground" (seed: u64) {
  var rng = random.new(seed)
  written = draw_stack(edit rng, 100, 0)
  body = ["covers", "either(cuts, covers)", "remember @m | covers", "covers | where has(covers)"]
  repeat = "repeat({body[rng.below(body.size)]}) max {30 + rng.below(40)}"
  expect_plain_routes(written, "at L0 | below | first 8 | {repeat}")
}

test "the routes are the same when a round only changes a walker's memory" {
  var rng = random.new(1)
  repeat = "repeat(either(remember @m, covers)) max {each(2..6)}"
  expect_plain_routes(draw_stack(edit rng, 12, 0), "at L0 | remember @m | below | {repeat}")
}

test "the table of dates is the model's" (seed: u64) {
  var rng = random.new(seed)
  for _ in 0..20 {
    world = model.draw_world(edit rng)
    dig = records.read(write_records(world))
    rows = date_table.rows(dig, loops.find_tangles(dig))
    places = Set.of(world.places[..layer_count]).keys()
    expect rows.map(row => date_row(dig.value, row)) == places.map(
      place => "{describe_place(dig.value, Place { first_member: place })}: {world.dates_line(place)}\n"
    )
  }
}

test "dated_by gives the model's finds, by the routes that going below would take" (seed: u64) {
  var rng = random.new(seed)
  for _ in 0..40 {
    world = model.draw_world(edit rng)
    starts = List.filled_by(1 + rng.below(4), _ => Int(rng.below(layer_count)))
    Trial { world, starts, walk: [:forget(0), :forget(1), :dated_by] }.expect_model_answers()

    trial = Trial { world, starts, walk: [:dated_by] }
    trial.expect_model_answers()
    beneath = Trial { ..trial, walk: [:maybe([:below]), :link("finds")] }.printed_answers()
    expect trial.printed_answers().all(printed => beneath.has(printed))
  }
}
