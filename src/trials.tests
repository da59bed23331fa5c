// Random questions about random sites.
import random
import ./asking
import ./model { World, find_count }
import ./random_sites { name_of, number_of, write_records }
import ./random_walks { Step }
import ./records
import ./small_site { layer_count }

pub data Trial { world: World, starts: List<Int>, walk: List<Step> }

pub fn draw_trials(seed: u64) -> List<Trial> {
  var rng = random.new(seed)
  List.filled_by(40, _ => Trial {
    world: model.draw_world(edit rng),
    starts: List.filled_by(1 + rng.below(6), _ => Int(rng.below(layer_count + find_count))),
    walk: random_walks.draw_walk(edit rng, 2),
  })
}

pub fn Trial.question(self) -> Text {
  "at {@starts.map(name_of).join(", ")} | remember @m0 | remember @m1 | {random_walks.write_walk(@walk)}"
}

pub fn Trial.printed_answers(self) -> List<Text> {
  asking.printed(asking.walkers(records.read(write_records(@world)), @question()))
}

// Reads a heading such as "L1 fill = L2 fill, @m0 is L0, @m1 is F7".
pub fn read_heading(printed: Str) -> model.Walker {
  parts = printed.lines()[0].split(',').map(part => part.words().list())
  var slots: [Int?; 2] = [none, none]
  for note in parts[1..] { slots[number_of(note[0][1..])] = number_of(note[2]) }
  model.Walker { place: number_of(parts[0][0]), slots }
}

test "the random questions aren't trivial" {
  var with_several = 0
  for seed in 0..10 {
    with_several += draw_trials(u64(seed)).count(trial => trial.printed_answers().size > 1)
  }

  expect with_several > 100
}
