// Decides whether a walker meets a condition.
import ./flow { Flow }
import ./script { Comparison, Condition, Operand }
import ./value { Value }
import ./walker { Walker }

// Returns the walker if it meets the condition, with any nested walks that show it added to its
// route.
pub fn apply(condition: Condition, candidate: Walker) -> Walker? {
  dig = candidate.route.site
  here = candidate.route.place()
  match condition {
    :at(id) => keep_if(here == dig.place_of(id), candidate)
    :at_remembered(name) => keep_if(here == candidate.recall(name.text), candidate)
    :has_detail(detail) => keep_if(not dig.values(here, detail).is_empty(), candidate)
    :compare(detail, comparison, operand) =>
      keep_if(any_value_compares(detail, comparison, operand, candidate), candidate)
    :has(walk) => {
      var scouts = Flow(walk, [candidate])
      candidate.with_detour(try scouts.next())
    }
    :negated(inner) => keep_if(apply(inner, candidate) is none, candidate)
    :all_of(parts) => {
      var survivor = copy candidate
      for part in parts { survivor = try apply(part, survivor) }
      survivor
    }
    :any_of(parts) => {
      for part in parts {
        if apply(part, candidate) is some(survivor) { return survivor }
      }

      none
    }
  }
}

fn keep_if(is_met: Bool, candidate: Walker) -> Walker? {
  if is_met { candidate } else { none }
}

fn any_value_compares(
  detail: Str,
  comparison: Comparison,
  operand: Operand,
  candidate: Walker,
) -> Bool {
  dig = candidate.route.site
  dig.values(candidate.route.place(), detail).any(left => match operand {
    :value(right) => compare(left, comparison, right)
    :remembered(name, its_detail) => dig.values(candidate.recall(name.text), its_detail)
      .any(right => compare(left, comparison, right))
  })
}

// Only numbers have an order.
fn compare(left: Value, comparison: Comparison, right: Value) -> Bool {
  match (comparison, left.number, right.number) {
    (:equal, _, _) => left.matches(right)
    (:less, some(a), some(b)) => a.is_less(b)
    (:at_most, some(a), some(b)) => not b.is_less(a)
    (:greater, some(a), some(b)) => b.is_less(a)
    (:at_least, some(a), some(b)) => not a.is_less(b)
    (_, none, _) | (_, _, none) => false
  }
}
