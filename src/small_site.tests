// Small generated sites, and a slow, plain account of them that calls none of the program's code.

pub const layer_count = 6
pub type Layer = Int where 0 <= it < layer_count
pub type Verb = covers | cuts | equals
pub data Fact { subject: Layer, verb: Verb, object: Layer }

// Fact i is on line i + 1, and layer n is named Ln. Every third layer is a wall.
pub fn write_layers(facts: [Fact], details: [Text] = []) -> Text {
  var text = ""
  for fact in facts {
    text.add("L{fact.subject} {fact.verb.name} L{fact.object}\n")
  }

  for layer in 0..layer_count {
    kind = if layer % 3 == 0 { "wall" } else { "fill" }
    text.add("layer L{layer} {kind} {details.get(layer) else ""}\n")
  }

  text
}

// For each layer, the lowest layer that it's equal to.
pub fn lowest_equals(facts: [Fact]) -> List<Int> {
  var lowest = List.filled_by(layer_count, layer => Int(layer))
  for _ in 0..layer_count {
    for fact in facts {
      if fact.verb is not :equals { continue }
      lower = min(lowest[fact.subject], lowest[fact.object])
      lowest[fact.subject] = lower
      lowest[fact.object] = lower
    }
  }

  lowest
}

// All the pairs of layers of which the facts make the first later than the second.
pub fn later_pairs(facts: [Fact]) -> Set<(Int, Int)> {
  lowest = lowest_equals(facts)
  var pairs = Set<(Int, Int)>()
  for a in 0..layer_count {
    for b in 0..layer_count {
      is_stated = facts.any(
        fact => fact.verb != :equals
          and lowest[fact.subject] == lowest[a]
          and lowest[fact.object] == lowest[b]
      )
      if is_stated { pairs.add((a, b)) }
    }
  }

  for middle in 0..layer_count {
    for a in 0..layer_count {
      for b in 0..layer_count {
        if pairs.has((a, middle)) and pairs.has((middle, b)) { pairs.add((a, b)) }
      }
    }
  }

  pairs
}
