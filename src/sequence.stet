// What lies in or below what.
import ./site { Hop, Id, Site }

// Whether the hop leads to a later layer, to an equal one, or from a find to its layer.
fn is_not_downward(hop: Hop) -> Bool { hop.direction is :backward or hop.link.relation is :equals }

// For each item, the position of the first of the goals that lies in or below it. Each goal spreads
// upward until it meets an earlier one, so each link is only followed once, even on a loop.
pub fn first_beneath(dig: Site, goals: [Id]) -> List<Size?> {
  var firsts = List<Size?>()
  firsts.grow_to(dig.items.size, none)
  for at, goal in goals {
    var waiting: List<Id> = [goal]
    while waiting.pop() is some(id) {
      if firsts[id] is not none { continue }
      firsts[id] = at
      for hop in dig.hops_from(id) {
        if is_not_downward(hop) { waiting.push(hop.end()) }
      }
    }
  }

  firsts
}
