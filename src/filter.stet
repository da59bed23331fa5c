// Decides whether a walker meets a condition.
part kept_answers

import ./flow { Flow }
import ./plan { Condition, Nested, WalkId }
import ./route { Detour, Way }
import ./script { Comparison, Criterion, Operand }
import ./site { Id, Site }
import ./value { Value }
import ./walker { State, Walker, are_on, is_on }

// Keeps the verdict of each `has`, and the answers of nested walks that choose, for as long as one
// question runs. Without that, every level of nesting would multiply the work by the site's size.
pub type Judge {
  pub readonly site: Frozen<Site>,
  verdicts: Map<(WalkId, State), Verdict> = Map(),
  walked: Set<(Source, Id)> = Set(),  // each source of answers, with the starts that it has had
  answers: Map<(Source, Id), KeptAnswers> = Map(),
  room_for_moves: Int = max_kept_moves,
}
  claim every _, kept in @answers { are_kept_on(kept.value, @site) }
  claim every _, verdict in @verdicts {
    if verdict is :met(detours) {
      every detour in detours { identical(detour.site, @site) }
    }
  }

// A detour is only kept once it has been needed twice, since most never are, and they can be long.
// There may be several, for walkers that came by different layers of a place.
type Verdict = unmet | met_on_the_spot | met(List<Detour>)

// Takes none if the walk found its answer without moving.
fn Verdict.keep(edit self, take evidence: Detour?) {
  detour = evidence else {
    self = :met_on_the_spot
    return
  }

  if edit self is :met(detours) { detours.push(detour) }
}

pub fn Judge.new(dig: Frozen<Site>) -> Judge { Judge { site: dig } }

// Returns the walker if it meets the condition, with any nested walks that show it added to its
// route.
pub fn Judge.apply(edit self, condition: Condition, candidate: Walker) -> Walker? {
  proved require is_on(candidate, @site)
  claim is_on(result, @site), identical(@site, old @site)

  @decide(condition, candidate, needs_evidence: true)
}

fn Judge.decide(
  edit self,
  condition: Condition,
  candidate: Walker,
  needs_evidence: Bool,
) -> Walker? {
  proved require is_on(candidate, @site)
  claim is_on(result, @site), identical(@site, old @site)

  match condition {
    :meets(criterion) => keep_if(meets(criterion, candidate), candidate)
    :has(walk) => @scout(walk, candidate, needs_evidence, comes_back: true)
    :reaches(walk) => @scout(walk, candidate, needs_evidence, comes_back: false)
    :negated(inner) => keep_if(@decide(inner, candidate, needs_evidence: false) is none, candidate)
    :all_of(parts) => {
      var survivor = copy candidate
      for part in parts { survivor = try @decide(part, survivor, needs_evidence) }
      survivor
    }
    :any_of(parts) => {
      for part in parts {
        if @decide(part, candidate, needs_evidence) is some(survivor) { return survivor }
      }

      none
    }
  }
}

// Returns the sender if the walk has an answer, with the way there as evidence, and perhaps back.
fn Judge.scout(
  edit self,
  walk: Nested,
  sender: Walker,
  needs_evidence: Bool,
  comes_back: Bool,
) -> Walker? {
  proved require is_on(sender, @site)
  claim is_on(result, @site), identical(@site, old @site)

  // What the walk never mentions is the same for all its scouts, so it can't change the verdict.
  memory = Frozen.of(sender.memory.only(walk.names))
  key = (walk.id, State { place: sender.route.place(), memory })
  match @verdicts.get(key) {
    none => {}
    :unmet => return none
    :met_on_the_spot => return sender
    :met(detours) => {
      if not needs_evidence { return sender }
      for detour in detours {
        if sender.with_detour(detour) is some(shown) { return shown }
      }
    }
  }

  var scouts = Flow(walk.steps, [sender])
  first_answer = scouts.next(edit self) else {
    @verdicts[key] = :unmet
    return none
  }

  shown = if comes_back { sender.with_evidence(first_answer) } else { first_answer }
  if edit @verdicts.get(key) is some(verdict) {
    verdict.keep(shown.route.detour_since(sender.route))
  } else {
    @verdicts[key] = :met([])
  }

  shown
}

fn keep_if(is_met: Bool, candidate: Walker) -> Walker? {
  if is_met { candidate } else { none }
}

pub fn meets(criterion: Criterion, candidate: Walker) -> Bool {
  dig = candidate.route.site
  here = candidate.route.place()
  match criterion {
    :at(id) => here == dig.place_of(id)
    :at_remembered(name) => here == candidate.recall(name.text)
    :has_detail(detail) => not dig.values(here, detail).is_empty()
    :compare(detail, comparison, operand) =>
      any_value_compares(detail, comparison, operand, candidate)
  }
}

fn any_value_compares(
  detail: Str,
  comparison: Comparison,
  operand: Operand,
  candidate: Walker,
) -> Bool {
  dig = candidate.route.site
  dig.values(candidate.route.place(), detail).any(left => match operand {
    :value(right) => compare(left, comparison, right)
    :remembered(name, its_detail) => dig.values(candidate.recall(name.text), its_detail)
      .any(right => compare(left, comparison, right))
  })
}

// Only numbers and ranges have an order.
fn compare(left: Value, comparison: Comparison, right: Value) -> Bool {
  claim if left.span is some(a) and right.span is some(b) {
    ends_before = a.last.minus(b.first) < 0
    begins_after = a.first.minus(b.last) > 0
    overlaps = a.first.minus(b.last) <= 0 and a.last.minus(b.first) >= 0
    result == match comparison {
      :equal => overlaps
      :less => ends_before
      :at_most => ends_before or overlaps
      :greater => begins_after
      :at_least => begins_after or overlaps
    }
  }

  if left.span is some(a) and right.span is some(b) {
    proof value.only_one_comes_first(a, b)
  }

  match (comparison, left.span, right.span) {
    (:equal, _, _) => left.matches(right)
    (:less, some(a), some(b)) => a.is_before(b)
    (:at_most, some(a), some(b)) => not b.is_before(a)
    (:greater, some(a), some(b)) => b.is_before(a)
    (:at_least, some(a), some(b)) => not a.is_before(b)
    (_, none, _) | (_, _, none) => panic("the parser only lets numbers be compared by size")
  }
}
