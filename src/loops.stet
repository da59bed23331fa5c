// Finds contradictions: layers that the records make out to be later than themselves.
import graph
import ./route { Route }
import ./site { Id, Link, Site }

const down_or_sideways: List<route.Way> = route.downward + route.sideways

// Layers that are all later than one another, and one loop that shows it. Loops that share a layer
// are one tangle, since a single wrong link can make more of them than anyone could read.
pub data Tangle { layers: List<Id>, example: Route }

// The tangles are in the order of their first links.
pub fn find_tangles(dig: Frozen<Site>) -> List<Tangle> {
  components = sequence_graph(dig).strongly_connected_components()
  var tangles = List<Tangle>(), reported = Set<u32>()
  for link in dig.links {
    label = components.labels[link.subject]
    is_on_loop = link.relation is :covers | :cuts and components.labels[link.object] == label
    if is_on_loop and reported.add(label) {
      layers = components.members(label).map(member => Id(member)).sorted()
      tangles.push(Tangle { layers, example: shortest_loop(dig, link, components) })
    }
  }

  tangles
}

// Has an edge from each layer to those that it covers, cuts or equals.
fn sequence_graph(dig: Site) -> graph.Graph {
  graph.Graph.filled_by(dig.items.size, (edit edges, id) => {
    for hop in dig.hops_from(id) {
      if down_or_sideways.has(route.way_of(hop)) { edges.add(hop.end()) }
    }
  })
}

// Goes down a link that's on a loop, and searches breadth first for a way back to its top.
fn shortest_loop(dig: Frozen<Site>, link: Link, components: graph.Components) -> Route {
  first_steps = Route(dig, link.subject).branches(route.downward)
  var waiting = Deque.of(first_steps.filter(step => step.end() == link.object)), reached = Set<Id>()
  while waiting.pop_front() is some(so_far) {
    here = so_far.end()
    if here == link.subject { return so_far }
    if components.labels[here] == components.labels[link.subject] and reached.add(here) {
      for longer in so_far.branches(down_or_sideways) { waiting.push_back(longer) }
    }
  }

  panic("each member of a strongly connected component leads to the others")
}
