// Finds contradictions: layers that the records make out to be later than themselves.
import graph
import ./route { Move, Route }
import ./site { Id, Link, Site }

const down_or_sideways: List<route.Way> = route.downward + route.sideways

pub spec fn goes_down(move: Move) -> Bool {
  move is :hop(hop) and hop.link.relation is :covers | :cuts and hop.direction is :forward
}

pub spec fn never_rises(moves: [Move]) -> Bool {
  every at in 1..moves.size {
    goes_down(moves[at]) or moves[at] is :hop(hop) and hop.link.relation is :equals
  }
}

// A route that goes down at least once and never up, and yet ends where it began.
pub spec fn is_loop(moves: [Move]) -> Bool {
  (any move in moves { goes_down(move) })
    and never_rises(moves)
    and moves[0].end() == moves[moves.size - 1].end()
}

// Layers that are all later than one another, and one loop that shows it. Loops that share a layer
// are one tangle, since a single wrong link can make more of them than anyone could read.
pub type Tangle { pub readonly layers: List<Id>, pub readonly example: Route }
  claim is_loop(@example.made())

// The tangles are in the order of their first links.
pub fn find_tangles(dig: Frozen<Site>) -> List<Tangle> {
  claim every tangle in result { tangle.example.is_on(dig) }

  // Any loop that the recorded links make is reported, with all of its layers.
  claim every moves: List<Move> {
    if route.is_walkable(dig.links, moves) and is_loop(moves) {
      any tangle in result {
        every move in moves { tangle.layers.has(move.end()) }
      }
    }
  }

  levels = find_levels(dig)
  tangles = tangles_by_level(dig, levels)
  prove every moves: List<Move> {
    if route.is_walkable(dig.links, moves) and is_loop(moves) {
      moves[0].end() < levels.size
        and tangles.get(levels[moves[0].end()]) is some(tangle)
        and every move in moves { tangle.layers.has(move.end()) }
    }
  } by {
    a_loop_is_level(dig.links, levels, moves)
  }

  tangles.values()
}

// Numbers the items so that no link leads to a higher level. So a loop has to stay on one level.
fn find_levels(dig: Site) -> List<u32> {
  claim result.size == dig.items.size, are_levels(result, dig.links)

  levels = sequence_graph(dig).strongly_connected_components().labels

  // The library promises this order, but hasn't proved it.
  if not are_levels(levels, dig.links) { panic("components are numbered from the bottom up") }
  levels
}

fn are_levels(levels: [u32], links: [Link]) -> Bool {
  links.all(
    link => link.subject < levels.size and link.object < levels.size and match link.relation {
      :covers | :cuts => levels[link.subject] >= levels[link.object]
      :equals => levels[link.subject] == levels[link.object]
      :holds => true
    }
  )
}

fn is_on_loop(link: Link, levels: [u32]) -> Bool {
  link.relation is :covers | :cuts and levels[link.subject] == levels[link.object]
}

fn tangles_by_level(dig: Frozen<Site>, levels: [u32]) -> Map<u32, Tangle> {
  require levels.size == dig.items.size
  claim every link in dig.links {
    if is_on_loop(link, levels) { result.has(levels[link.subject]) }
  }

  claim every _, tangle in result { tangle.example.is_on(dig) }
  claim every id, level in levels {
    if result.get(level) is some(tangle) { tangle.layers.has(id) }
  }

  var tangles = Map<u32, Tangle>()
  for link in dig.links {
    if is_on_loop(link, levels) and not tangles.has(levels[link.subject]) {
      tangles[levels[link.subject]] = Tangle {
        layers: [],
        example: shortest_loop(dig, link, levels),
      }
    }
  }

  for id, level in levels {
    if edit tangles.get(level) is some(tangle) { tangle.layers.push(id) }
  }

  tangles
}

proof fn levels_never_rise(
  links: List<Link>,
  levels: List<u32>,
  moves: [Move],
  early: Int,
  late: Int,
) {
  require are_levels(levels, links), route.is_walkable(links, moves), never_rises(moves)
  require 0 <= early <= late < moves.size, moves.size > 1
  decreases late - early
  claim moves[early].end() < levels.size, moves[late].end() < levels.size
  claim levels[moves[early].end()] >= levels[moves[late].end()]

  if early < late { levels_never_rise(links, levels, moves, early, late - 1) }
}

proof fn a_loop_is_level(links: List<Link>, levels: List<u32>, moves: [Move]) {
  require are_levels(levels, links), route.is_walkable(links, moves), is_loop(moves)
  claim every move in moves { move.end() < levels.size }
  claim every move in moves { levels[move.end()] == levels[moves[0].end()] }
  claim any link in links {
    is_on_loop(link, levels) and levels[link.subject] == levels[moves[0].end()]
  }

  prove every at, move in moves {
    move.end() < levels.size and levels[move.end()] == levels[moves[0].end()]
  } by {
    // No stop is above the start, or below the end, and those are the same.
    levels_never_rise(links, levels, moves, 0, at)
    levels_never_rise(links, levels, moves, at, moves.size - 1)
  }
}

// Has an edge from each layer to those that it covers, cuts or equals.
fn sequence_graph(dig: Site) -> graph.Graph {
  graph.Graph.filled_by(dig.items.size, (edit edges, id) => {
    for hop in dig.hops_from(id) {
      if down_or_sideways.has(route.way_of(hop)) { edges.add(hop.end()) }
    }
  })
}

spec fn is_descent(search: Route, dig: Frozen<Site>, top: Id) -> Bool {
  moves = search.made()
  search.is_on(dig)
    and moves.size > 1
    and moves[0].end() == top
    and goes_down(moves[1])
    and never_rises(moves)
}

// Goes down a link that's on a loop, and searches breadth first for a way back to its top.
fn shortest_loop(dig: Frozen<Site>, link: Link, levels: [u32]) -> Route {
  claim result.is_on(dig), is_loop(result.made())

  first_steps = Route(dig, link.subject).branches(route.downward)
  var waiting = Deque.of(first_steps.filter(step => step.end() == link.object)), reached = Set<Id>()
  while waiting.pop_front() is some(so_far) {
    invariant every search in waiting { is_descent(search, dig, link.subject) }

    here = so_far.end()
    if here == link.subject { return so_far }
    if levels[here] == levels[link.subject] and reached.add(here) {
      for longer in so_far.branches(down_or_sideways) { waiting.push_back(longer) }
    }
  }

  panic("each member of a strongly connected component leads to the others")
}
