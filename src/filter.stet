// Decides whether a walker meets a condition.
import ./flow { Flow }
import ./script { Comparison, Condition, Operand, Walk }
import ./value { Value }
import ./walker { State, Walker }

// Keeps the verdict of each `has` on each state, for as long as one question runs. Without that,
// every level of nesting would multiply the work by the size of the site.
pub type Judge { verdicts: Map<(Size, State), Bool> }

pub fn Judge.new() -> Judge { Judge { verdicts: Map() } }

// Returns the walker if it meets the condition, with any nested walks that show it added to its
// route.
pub fn Judge.apply(edit self, condition: Condition, candidate: Walker) -> Walker? {
  @decide(condition, candidate, needs_evidence: true)
}

fn Judge.decide(
  edit self,
  condition: Condition,
  candidate: Walker,
  needs_evidence: Bool,
) -> Walker? {
  dig = candidate.route.site
  here = candidate.route.place()
  match condition {
    :at(id) => keep_if(here == dig.place_of(id), candidate)
    :at_remembered(name) => keep_if(here == candidate.recall(name.text), candidate)
    :has_detail(detail) => keep_if(not dig.values(here, detail).is_empty(), candidate)
    :compare(detail, comparison, operand) =>
      keep_if(any_value_compares(detail, comparison, operand, candidate), candidate)
    :has(walk, offset) => @scout(walk, offset, candidate, needs_evidence)
    :negated(inner) => keep_if(@decide(inner, candidate, needs_evidence: false) is none, candidate)
    :all_of(parts) => {
      var survivor = copy candidate
      for part in parts { survivor = try @decide(part, survivor, needs_evidence) }
      survivor
    }
    :any_of(parts) => {
      for part in parts {
        if @decide(part, candidate, needs_evidence) is some(survivor) { return survivor }
      }

      none
    }
  }
}

fn Judge.scout(
  edit self,
  walk: Walk,
  offset: Size,
  sender: Walker,
  needs_evidence: Bool,
) -> Walker? {
  key = (offset, sender.state())
  if @verdicts.get(key) is some(has_answer) {
    if not has_answer { return none }
    if not needs_evidence { return sender }
  }

  var scouts = Flow(walk, [sender])
  first_back = scouts.next(edit self)
  @verdicts[key] = first_back is not none
  sender.with_detour(try first_back)
}

fn keep_if(is_met: Bool, candidate: Walker) -> Walker? {
  if is_met { candidate } else { none }
}

fn any_value_compares(
  detail: Str,
  comparison: Comparison,
  operand: Operand,
  candidate: Walker,
) -> Bool {
  dig = candidate.route.site
  dig.values(candidate.route.place(), detail).any(left => match operand {
    :value(right) => compare(left, comparison, right)
    :remembered(name, its_detail) => dig.values(candidate.recall(name.text), its_detail)
      .any(right => compare(left, comparison, right))
  })
}

// Only numbers have an order.
fn compare(left: Value, comparison: Comparison, right: Value) -> Bool {
  match (comparison, left.number, right.number) {
    (:equal, _, _) => left.matches(right)
    (:less, some(a), some(b)) => a.is_less(b)
    (:at_most, some(a), some(b)) => not b.is_less(a)
    (:greater, some(a), some(b)) => b.is_less(a)
    (:at_least, some(a), some(b)) => not a.is_less(b)
    (_, none, _) | (_, _, none) => false
  }
}
