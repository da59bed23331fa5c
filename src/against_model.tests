// Compares the program's answers and dates with those of the slow, plain model.
import random
import ./date_table
import ./loops
import ./model
import ./random_sites { write_records }
import ./random_walks { Step }
import ./records
import ./report
import ./site { Site }
import ./small_site { layer_count }
import ./trials { Trial, draw_trials, read_heading }
import ./walker { Walker }

fn expect_model_answers(trial: Trial) {
  places = trial.starts.map(start => trial.world.places[start])
  starts = places.map(place => model.Walker { place, slots: [place, place] })
  expect trial.printed_answers().map(printed => read_heading(printed))
    == trial.world.walk(trial.walk, starts)
}

test "the answers are the model's, in the same order" (seed: u64) {
  for trial in draw_trials(seed) { expect_model_answers(trial) }
}

// Only walkers with the same memory share work in a nested walk, so these all come from one start.
test "the answers are the model's when a crowd takes a nested walk" (seed: u64) {
  var rng = random.new(seed)
  spread_out = Step.repeat([:either([:above], [:below])], none, none)
  for _ in 0..100 {
    world = model.draw_world(edit rng)
    walk: List<Step> = [spread_out] + random_walks.draw_nested_steps(edit rng)
    expect_model_answers(Trial { world, starts: [rng.below(layer_count)], walk })
  }
}

test "dated_by gives the model's finds, by the routes that going below would take" (seed: u64) {
  var rng = random.new(seed)
  for _ in 0..40 {
    world = model.draw_world(edit rng)
    starts = List.filled_by(1 + rng.below(4), _ => Int(rng.below(layer_count)))
    expect_model_answers(Trial { world, starts, walk: [:forget(0), :forget(1), :dated_by] })

    trial = Trial { world, starts, walk: [:dated_by] }
    expect_model_answers(trial)
    beneath = Trial { ..trial, walk: [:maybe([:below]), :link("finds")] }.printed_answers()
    expect trial.printed_answers().all(printed => beneath.has(printed))
  }
}

fn heading_of(dig: Frozen<Site>, layer: Int) -> Text {
  report.answer(Walker(dig, layer)).lines()[0]
}

test "the table of dates is the model's" (seed: u64) {
  var rng = random.new(seed)
  for _ in 0..20 {
    world = model.draw_world(edit rng)
    dig = records.read(write_records(world))
    rows = date_table.rows(dig, loops.find_tangles(dig))
    places = Set.of(world.places[..layer_count]).keys()
    expect rows.map(row => report.date_row(dig.value, row))
      == places.map(place => "{heading_of(dig, place)}: {world.dates_line(place)}\n")
  }
}
