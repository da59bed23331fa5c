// Decides whether a walker meets a condition.
import ./cache { Cache, Inquiry }
import ./flow { Flow }
import ./plan { Condition, Nested }
import ./script { Comparison, Criterion, Operand }
import ./value { Value }
import ./walker { Walker, is_on }

// Returns the walker if it meets the condition, with any nested walks that show it added to its
// route.
pub fn apply(condition: Condition, candidate: Walker, edit cache: Cache) -> Walker? {
  proved require is_on(candidate, cache.site)
  claim is_on(result, cache.site), identical(cache.site, old cache.site)

  decide(condition, candidate, edit cache, needs_evidence: true)
}

fn decide(
  condition: Condition,
  candidate: Walker,
  edit cache: Cache,
  needs_evidence: Bool,
) -> Walker? {
  proved require is_on(candidate, cache.site)
  claim is_on(result, cache.site), identical(cache.site, old cache.site)

  match condition {
    :meets(criterion) => keep_if(meets(criterion, candidate), candidate)
    :has(walk) => scout(walk, candidate, edit cache, needs_evidence, comes_back: true)
    :reaches(walk) => scout(walk, candidate, edit cache, needs_evidence, comes_back: false)
    :negated(inner) =>
      keep_if(decide(inner, candidate, edit cache, needs_evidence: false) is none, candidate)
    :all_of(parts) => {
      var survivor = copy candidate
      for part in parts {
        survivor = try decide(part, survivor, edit cache, needs_evidence)
      }

      survivor
    }
    :any_of(parts) => {
      for part in parts {
        if decide(part, candidate, edit cache, needs_evidence) is some(survivor) { return survivor }
      }

      none
    }
  }
}

// If the walk has an answer, returns the sender with the way there, and perhaps back, as evidence.
fn scout(
  walk: Nested,
  sender: Walker,
  edit cache: Cache,
  needs_evidence: Bool,
  comes_back: Bool,
) -> Walker? {
  proved require is_on(sender, cache.site)
  claim is_on(result, cache.site), identical(cache.site, old cache.site)

  inquiry = Inquiry(walk, sender)
  if cache.recall_verdict(inquiry, sender, needs_evidence) is :outcome(known) { return known }

  var scouts = Flow(walk.steps, [sender])
  outcome = scouts.next(edit cache)
    .map(answer => if comes_back { sender.with_evidence(answer) } else { answer })
  cache.keep_verdict(inquiry, sender, outcome)
  outcome
}

fn keep_if(is_met: Bool, candidate: Walker) -> Walker? {
  if is_met { candidate } else { none }
}

pub fn meets(criterion: Criterion, candidate: Walker) -> Bool {
  dig = candidate.route.site
  here = candidate.route.place()
  match criterion {
    :at(id) => here == dig.place_of(id)
    :at_remembered(name) => here == candidate.recall(name.text)
    :has_detail(detail) => not dig.values(here, detail).is_empty()
    :compare(detail, comparison, operand) =>
      any_value_compares(detail, comparison, operand, candidate)
  }
}

fn any_value_compares(
  detail: Str,
  comparison: Comparison,
  operand: Operand,
  candidate: Walker,
) -> Bool {
  dig = candidate.route.site
  dig.values(candidate.route.place(), detail).any(left => match operand {
    :value(right) => compare(left, comparison, right)
    :remembered(name, its_detail) => dig.values(candidate.recall(name.text), its_detail)
      .any(right => compare(left, comparison, right))
  })
}

// Only numbers and ranges have an order.
fn compare(left: Value, comparison: Comparison, right: Value) -> Bool {
  claim if left.span is some(a) and right.span is some(b) {
    ends_before = a.last.minus(b.first) < 0
    begins_after = a.first.minus(b.last) > 0
    overlaps = a.first.minus(b.last) <= 0 and a.last.minus(b.first) >= 0
    result == match comparison {
      :equal => overlaps
      :less => ends_before
      :at_most => ends_before or overlaps
      :greater => begins_after
      :at_least => begins_after or overlaps
    }
  }

  if left.span is some(a) and right.span is some(b) {
    proof value.only_one_comes_first(a, b)
  }

  match (comparison, left.span, right.span) {
    (:equal, _, _) => left.matches(right)
    (:less, some(a), some(b)) => a.is_before(b)
    (:at_most, some(a), some(b)) => not b.is_before(a)
    (:greater, some(a), some(b)) => b.is_before(a)
    (:at_least, some(a), some(b)) => not a.is_before(b)
    (_, none, _) | (_, _, none) => panic("the parser only lets numbers be compared by size")
  }
}
