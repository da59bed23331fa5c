// Whether the walk of each `has` has an answer, and the evidence if it does.
part of cache

// All that a verdict depends on.
pub type Inquiry { walk: WalkId, state: State }

// What the walk never mentions is the same for all its scouts, so it can't change the verdict.
pub fn Inquiry.new(walk: Nested, sender: Walker) -> Inquiry {
  memory = Frozen.of(sender.memory.only(walk.names))
  Inquiry { walk: walk.id, state: State { place: sender.route.place(), memory } }
}

// A detour is only kept once it has been needed twice, since most never are, and they can be long.
// There may be several, for walkers that came by different layers of a place.
type Verdict = unmet | met_on_the_spot | met(List<Detour>)

// Takes none if the walk found its answer without moving.
fn Verdict.keep(edit self, take evidence: Detour?) {
  detour = evidence else {
    self = :met_on_the_spot
    return
  }

  if edit self is :met(detours) { detours.push(detour) }
}

// Takes the sender with the evidence added to its route, or none if the walk had no answer.
pub fn Cache.keep_verdict(edit self, take inquiry: Inquiry, sender: Walker, outcome: Walker?) {
  proved require is_on(outcome, @site)
  claim identical(@site, old @site)

  shown = outcome else {
    @verdicts[inquiry] = :unmet
    return
  }

  if edit @verdicts.get(inquiry) is some(verdict) {
    verdict.keep(shown.route.detour_since(sender.route))
  } else {
    @verdicts[inquiry] = :met([])
  }
}

pub type Recalled = outcome(Walker?) | unknown

// The outcome is unknown if the sender needs evidence, and none that has been kept fits its route.
pub fn Cache.recall_verdict(
  self,
  inquiry: Inquiry,
  sender: Walker,
  needs_evidence: Bool,
) -> Recalled {
  proved require is_on(sender, @site)
  claim if result is :outcome(shown) { is_on(shown, @site) }

  match @verdicts.get(inquiry) {
    none => :unknown
    :unmet => :outcome(none)
    :met_on_the_spot => :outcome(sender)
    :met(detours) => {
      if not needs_evidence { return :outcome(sender) }
      for detour in detours {
        if sender.with_detour(detour) is some(shown) { return :outcome(shown) }
      }

      :unknown
    }
  }
}
