// What lies in or below what.
import ./site { Id, Link, Site }

// Whether one link says that `upper` covers, cuts, equals or holds `lower`.
pub spec fn is_next_above(upper: Id, lower: Id, links: [Link]) -> Bool {
  any link in links {
    link.subject == upper and link.object == lower
      or link.relation is :equals and link.subject == lower and link.object == upper
  }
}

// No link leads down or sideways out of this group of items.
pub spec fn has_no_way_down(group: [Id], links: [Link]) -> Bool {
  every upper in group {
    every lower: Id {
      if is_next_above(upper, lower, links) { group.has(lower) }
    }
  }
}

// Whether `lower` is in the place of `upper` or below it. The items that chains of links lead down
// to from `upper` are the smallest of these groups.
pub spec fn lies_beneath(lower: Id, upper: Id, links: [Link]) -> Bool {
  every group: List<Id> {
    if has_no_way_down(group, links) and group.has(upper) { group.has(lower) }
  }
}

fn next_above(dig: Site, lower: Id) -> List<Id> {
  claim every upper: Id { result.has(upper) == is_next_above(upper, lower, dig.links) }
  claim every upper in result { upper < dig.items.size }

  dig.hops_from(lower)
    .filter(hop => hop.direction is :backward or hop.link.relation is :equals)
    .map(hop => hop.end())
}

// Whether the item has been reached by the goal at this position, or by an earlier one.
pub spec fn is_reached_by(firsts: [Size?], id: Id, at: Int) -> Bool {
  id < firsts.size and firsts[id] is some(first) and first <= at
}

spec fn are_beneath(firsts: [Size?], goals: [Id], count: Int, links: [Link]) -> Bool {
  every id, given in firsts {
    if given is some(at) {
      at < count and at < goals.size and lies_beneath(goals[at], id, links)
    }
  }
}

// What has reached an item has reached those above it too, apart from some that wait for this goal.
spec fn have_spread(firsts: [Size?], links: [Link], at: Int, waiting: [Id]) -> Bool {
  every lower, given in firsts {
    every upper: Id {
      if given is some(first) and is_next_above(upper, lower, links) {
        is_reached_by(firsts, upper, first) or first == at and waiting.has(upper)
      }
    }
  }
}

// For each item, the position of the first of the goals that lies in or below it. Each goal spreads
// upward until it meets an earlier one, so each link is only followed once, even on a loop.
pub fn first_beneath(dig: Site, goals: [Id]) -> List<Size?> {
  claim result.size == dig.items.size
  claim every id, given in result {
    if given is some(at) { at < goals.size and lies_beneath(goals[at], id, dig.links) }
  }

  claim every at, goal in goals {
    every id: Id {
      if id < dig.items.size and lies_beneath(goal, id, dig.links) { is_reached_by(result, id, at) }
    }
  }

  var firsts = List<Size?>()
  firsts.grow_to(dig.items.size, none)
  for at, goal in goals {
    // Each earlier goal has reached only what's above it, and has spread as far as it can.
    invariant firsts.size == dig.items.size, are_beneath(firsts, goals, at, dig.links)
    invariant have_spread(firsts, dig.links, -1, [])
    invariant every done in 0..at { is_reached_by(firsts, goals[done], done) }

    var waiting: List<Id> = [goal]
    while waiting.pop() is some(id) {
      invariant firsts.size == dig.items.size, are_beneath(firsts, goals, at + 1, dig.links)
      invariant have_spread(firsts, dig.links, at, waiting)
      invariant every done in 0..at { is_reached_by(firsts, goals[done], done) }
      invariant is_reached_by(firsts, goal, at) or waiting.has(goal)
      invariant every upper in waiting { lies_beneath(goal, upper, dig.links) }

      if firsts[id] is not none { continue }
      firsts[id] = at
      waiting.extend(next_above(dig, id))
    }
  }

  prove every at, goal in goals {
    every id: Id {
      if id < dig.items.size and lies_beneath(goal, id, dig.links) { is_reached_by(firsts, id, at) }
    }
  } by {
    a_goal_reaches_all_above_it(dig, firsts, goal, at, id)
  }

  firsts
}

proof fn a_goal_reaches_all_above_it(dig: Site, firsts: List<Size?>, goal: Id, at: Int, upper: Id) {
  require firsts.size == dig.items.size, have_spread(firsts, dig.links, -1, [])
  require is_reached_by(firsts, goal, at), upper < dig.items.size
  claim if lies_beneath(goal, upper, dig.links) { is_reached_by(firsts, upper, at) }

  unreached: List<Id> = range_list(0, firsts.size).filter(id => not is_reached_by(firsts, id, at))
  prove every id: Id {
    unreached.has(id) == (id < firsts.size and not is_reached_by(firsts, id, at))
  }

  prove has_no_way_down(unreached, dig.links)
}
