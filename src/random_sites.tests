// The records of random sites, which often have loops.
import random { Rng }
import ./model { World }
import ./small_site { layer_count }

pub fn name_of(number: Int) -> Text {
  if number < layer_count { "L{number}" } else { "F{number}" }
}

pub fn number_of(name: Str) -> Int {
  name[1..].to_int() else panic("{name} isn't a generated name")
}

fn write_years(given: model.Years?) -> Text {
  years = given else return ""
  if years.first == years.last { "year={years.first}" } else { "year={years.first}..{years.last}" }
}

pub fn write_records(world: World) -> Text {
  var details = world.years.map(given => write_years(given))
  for marked in Set.of(world.marked_disturbed) { details[marked].add(" disturbed=yes") }

  var text = small_site.write_layers(world.facts, details)
  for find, layer in world.find_layers {
    number = layer_count + find
    intrusive = if world.intrusive.has(number) { "intrusive=yes" } else { "" }
    text.add("find {name_of(number)} coin in L{layer} {details[number]} {intrusive}\n")
  }

  text
}

// A stack of layers with some odd links, and finds that are mostly in a few of them.
pub fn draw_stack(edit rng: Rng, layers: Int, finds: Int) -> Text {
  var lines = List<Text>()
  for n in 0..layers {
    lines.push("layer L{n} {if n % 3 == 0 { "wall" } else { "fill" }} year={rng.below(3)}")
    if n > 0 {
      lines.push("L{n - 1} {if rng.below(8) == 0 { "equals" } else { "covers" }} L{n}")
    }
  }

  for _ in 0..rng.below(5) {
    verb = ["covers", "cuts", "equals"][rng.below(3)]
    lines.push("L{rng.below(layers)} {verb} L{rng.below(layers)}")
  }

  for n in 0..finds {
    kind = if rng.below(3) == 0 { "pot" } else { "coin" }
    lines.push("find F{n} {kind} in L{rng.below(1 + rng.below(layers))} year={rng.below(3)}")
  }

  if rng.below(2) == 0 { rng.shuffle(edit lines) }
  lines.join("\n")
}
