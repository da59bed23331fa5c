// Routes through a site. Only this module can make one, and it's proved to use recorded links
// alone, so nothing that a script does can lead to a route that wasn't recorded.
part detour

import ./site { Direction, Hop, Id, Link, Place, Relation, Site }

pub type Move =
  | start(Id)
  | hop(Hop)
  | back(Id)  // a return to somewhere that the route has already been

pub fn Move.end(self) -> Id {
  match self {
    :start(id) | :back(id) => id
    :hop(hop) => hop.end()
  }
}

pub spec fn visits(moves: [Move], id: Id) -> Bool {
  any move in moves { move.end() == id }
}

// Whether a move may come after the `earlier` ones.
pub spec fn can_move(links: [Link], earlier: [Move], move: Move) -> Bool {
  match move {
    :start(_) => earlier.is_empty()
    :hop(hop) => links.has(hop.link) and earlier.last() is some(last) and last.end() == hop.start()
    :back(id) => visits(earlier, id)
  }
}

pub spec fn is_walkable(links: [Link], moves: [Move]) -> Bool {
  every i, move in moves { can_move(links, moves[..i], move) }
}

// A linked list, so that routes that branch share the part that they have in common.
type Trail =
  | first(Id)
  | later(Frozen<Trail>, Move)
  | shared(Frozen<Trail>, Frozen<Moves>)  // the moves of a detour

type Moves = List<Move> where it.size > 0

fn Trail.end(self) -> Id {
  match self {
    :first(id) => id
    :later(_, move) => move.end()
    :shared(_, moves) => moves[moves.size - 1].end()
  }
}

spec fn moves_of(trail: Trail) -> [Move] {
  claim result.size > 0, result[result.size - 1].end() == trail.end()

  match trail {
    :first(id) => [Move.start(id)]
    :later(before, move) => moves_of(before.value) + [move]
    :shared(before, moves) => moves_of(before.value) + moves.value
  }
}

// Takes up to `count` entries off the end of a trail. Returns what's left, and their moves.
fn split(trail: Frozen<Trail>, count: Int) -> (Frozen<Trail>, List<Move>) {
  claim moves_of(result.0.value) + result.1 == moves_of(trail.value)

  var latest_first = List<Move>(), rest = trail
  for _ in 0..count {
    invariant moves_of(rest.value) + latest_first.reversed() == moves_of(trail.value)

    match rest.value {
      :first(_) => break
      :later(before, move) => {
        latest_first.push(move)
        rest = before
      }
      :shared(before, moves) => {
        latest_first.append(moves.reversed())
        rest = before
      }
    }
  }

  (rest, latest_first.reversed())
}

pub type Route {
  pub readonly site: Frozen<Site>,
  trail: Frozen<Trail>,
  depth: Size,  // how many entries the trail has after its first
}
  claim is_walkable(@site.links, moves_of(@trail.value))
  claim @trail.value.end() < @site.items.size

pub fn Route.new(dig: Frozen<Site>, start: Id) -> Route {
  require start < dig.items.size
  claim result.is_on(dig), result.made() == [Move.start(start)]

  Route { site: dig, trail: Frozen.of(Trail.first(start)), depth: 0 }
}

pub spec fn Route.is_on(self, dig: Frozen<Site>) -> Bool { identical(@site, dig) }

// What `moves` returns, for claims.
pub spec fn Route.made(self) -> [Move] { moves_of(@trail.value) }

pub fn Route.end(self) -> Id { @trail.value.end() }

pub fn Route.place(self) -> Place { @site.place_of(@end()) }

pub fn Route.moves(self) -> List<Move> {
  claim result.size > 0, result[result.size - 1].end() == @end()
  claim result == @made(), is_walkable(@site.links, result)

  (origin, later) = split(@trail, @depth)
  :first(start) = origin.value else panic("a route's depth counts all its later entries")
  [Move.start(start)] + later
}

// A sort of link and a direction to walk it in. For example, `covers` backward leads to the layers
// that cover this one.
pub data Way { relation: Relation, direction: Direction }

pub fn way_of(hop: Hop) -> Way {
  Way { relation: hop.link.relation, direction: hop.direction }
}

pub const downward: List<Way> = [
  Way { relation: :covers, direction: :forward },
  Way { relation: :cuts, direction: :forward },
]

pub const upward: List<Way> = [
  Way { relation: :covers, direction: :backward },
  Way { relation: :cuts, direction: :backward },
]

pub const sideways: List<Way> = [
  Way { relation: :equals, direction: :forward },
  Way { relation: :equals, direction: :backward },
]

pub const to_finds = Way { relation: :holds, direction: :forward }
pub const to_layer = Way { relation: :holds, direction: :backward }

pub spec fn goes(hop: Hop, ways: [Way]) -> Bool {
  any way in ways {
    hop.link.relation == way.relation and hop.direction == way.direction
  }
}

// Continues the route by each link of the very layer or find where it ends.
pub fn Route.branches(self, ways: [Way]) -> List<Route> {
  claim every route in result {
    route.is_on(@site)
      and route.made().last() is :hop(hop)
      and goes(hop, ways)
      and route.made() == @made() + [Move.hop(hop)]
  }

  claim every hop: Hop {
    if @site.links.has(hop.link) and hop.start() == @end() and goes(hop, ways) {
      any route in result { route.end() == hop.end() }
    }
  }

  var longer = List<Route>()
  for hop in @site.hops_from(@end()) {
    if ways.has(way_of(hop)) { longer.push(@then(:hop(hop))) }
  }

  longer
}

// Whether this route is `earlier` and then only `equals` links, so that it's still in that place.
spec fn Route.stays_with(self, earlier: Route) -> Bool {
  @is_on(earlier.site)
    and earlier.made().is_prefix_of(@made())
    and are_sideways(@made()[earlier.made().size..])
    and @site.are_together(@end(), earlier.end())
}

spec fn are_sideways(moves: [Move]) -> Bool {
  every move in moves { move is :hop(hop) and hop.link.relation is :equals }
}

// Continues the route to each member of its place, nearest first.
fn Route.across_place(self) -> List<Route> {
  claim every route in result { route.stays_with(self) }
  claim every id: Id {
    if @site.are_together(id, @end()) {
      any route in result { route.end() == id }
    }
  }

  var routes: List<Route> = [self], reached = Set<Id>(), next = 0
  spec var ends: List<Id> = [@end()]
  while next < routes.size {
    invariant 0 <= next <= routes.size, ends.size == routes.size
    invariant every at, route in routes { route.stays_with(self) and route.end() == ends[at] }
    invariant every at in 0..next {
      every hop: Hop {
        if @site.links.has(hop.link) and hop.link.relation is :equals and hop.start() == ends[at] {
          ends.has(hop.end())
        }
      }
    }

    neighbors = routes[next].branches(sideways)
    spec known = ends
    prove every route in neighbors { route.stays_with(self) } by {
      a_sideways_hop_stays(self, routes[next], route)
    }

    for done, route in neighbors {
      invariant ends.size == routes.size, known.is_prefix_of(ends)
      invariant every at, kept in routes { kept.stays_with(self) and kept.end() == ends[at] }
      invariant every id: Id { ends.has(id) == (id == @end() or reached.has(id)) }
      invariant every neighbor in neighbors[..done] { ends.has(neighbor.end()) }

      if route.end() != @end() and reached.add(route.end()) {
        spec ends = ends + [route.end()]
        routes.push(route)
      }
    }

    next += 1
  }

  // No `equals` link leads anywhere new, so the place has no other members.
  prove site.is_closed(ends, @site.links)
  routes
}

proof fn a_sideways_hop_stays(origin: Route, before: Route, after: Route) {
  require before.stays_with(origin), after.is_on(before.site)
  require after.made().last() is :hop(hop)
    and goes(hop, sideways)
    and after.made() == before.made() + [Move.hop(hop)]
  claim after.stays_with(origin)
}

// Whether this route is `earlier`, then any `equals` links, and then one link in one of these ways.
pub spec fn Route.is_step_from(self, earlier: Route, ways: [Way]) -> Bool {
  before = @made()[..@made().size - 1]
  @is_on(earlier.site)
    and earlier.made().is_prefix_of(before)
    and are_sideways(before[earlier.made().size..])
    and @made().last() is :hop(hop)
    and goes(hop, ways)
}

// Whether a recorded link leads in one of these ways from any layer of this place.
pub spec fn Route.can_take(self, hop: Hop, ways: [Way]) -> Bool {
  @site.links.has(hop.link) and @site.are_together(hop.start(), @end()) and goes(hop, ways)
}

// Continues the route to each place that's one link away, in the order of the records. The link may
// belong to any layer of this place, and the route gets there by the fewest `equals` links.
pub fn Route.follow(self, ways: [Way]) -> List<Route> {
  claim every route in result { route.is_step_from(self, ways) }

  // No place is missed, whichever layer of this one the route is in, and none is given twice.
  claim every hop: Hop {
    if @can_take(hop, ways) {
      any route in result { @site.are_together(route.end(), hop.end()) }
    }
  }

  claim every at in 1..result.size {
    result[at - 1].place().first_member < result[at].place().first_member
  }

  members = @across_place()
  onward = members.flat_map(route => route.branches(ways))
  prove every member in members {
    every hop: Hop {
      if @can_take(hop, ways) and hop.start() == member.end() {
        any route in onward { route.end() == hop.end() }
      }
    }
  }

  prove every hop: Hop {
    if @can_take(hop, ways) {
      any route in onward { route.end() == hop.end() }
    }
  }

  prove every route in onward { route.is_on(@site) and route.end() < @site.items.size } by {
    prove can_move(
      @site.links,
      route.made()[..route.made().size - 1],
      route.made()[route.made().size - 1],
    )
  }

  one_to_each_place(onward)
}

// The sort is stable, so the first route to each place is the one that's kept.
fn one_to_each_place(take routes: List<Route>) -> List<Route> {
  claim every kept in result {
    any route in old routes { identical(kept, route) }
  }

  claim every route in old routes {
    any kept in result { kept.place() == route.place() }
  }

  claim every at in 1..result.size {
    result[at - 1].place().first_member < result[at].place().first_member
  }

  routes.sort_by(route => route.place().first_member)
  routes.dedup_by(route => route.place())
  routes
}

// Returns to where the route last was in this place, or none if it has never been there.
pub fn Route.back_to(self, place: Place) -> Route? {
  claim if result is some(returned) {
    returned.place() == place and @made().is_prefix_of(returned.made())
  }

  if @place() == place { return self }

  @then(:back(try @last_stop_in(place)))
}

fn Route.last_stop_in(self, place: Place) -> Id? {
  claim if result is some(id) {
    visits(moves_of(@trail.value), id) and @site.is_in(id, place)
  }

  var rest: read Trail = @trail.value
  loop {
    invariant moves_of(rest).is_prefix_of(moves_of(@trail.value))

    match rest {
      :first(start) => return if @site.place_of(start) == place { start } else { none }
      :later(before, move) => {
        if @site.place_of(move.end()) == place { return move.end() }
        rest = before.value
      }
      :shared(before, moves) => {
        if moves.last_where(move => @site.place_of(move.end()) == place) is some(move) {
          return move.end()
        }

        rest = before.value
      }
    }
  }
}

fn Route.then(self, move: Move) -> Route {
  proved require can_move(@site.links, moves_of(@trail.value), move), move.end() < @site.items.size

  Route { site: @site, trail: Frozen.of(Trail.later(@trail, move)), depth: @depth + 1 }
}
