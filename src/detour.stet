// Lets a route take over moves that another has made, without searching for them or copying them.
part of route

pub type Detour {
  pub readonly site: Frozen<Site>,
  start: Id,
  moves: Frozen<Moves>,
  earlier_stops: List<Id>,  // where it goes back to, without having been there itself
}
  claim @moves[@moves.size - 1].end() < @site.items.size
  claim every at, move in @moves {
    match move {
      :start(_) => false
      :hop(hop) => @site.links.has(hop.link)
        and hop.start() == if at == 0 { @start } else { @moves[at - 1].end() }
      :back(id) => id == @start or @earlier_stops.has(id) or visits(@moves[..at], id)
    }
  }

pub spec fn Detour.made(self) -> [Move] { @moves.value }

pub fn Detour.size(self) -> Size { @moves.size }

// Whether `with_detour` takes it on every route that ends where it starts.
pub fn Detour.fits_any_route(self) -> Bool { @earlier_stops.is_empty() }

pub fn Detour.extend(edit self, next: Detour) {
  require next.start == @moves[@moves.size - 1].end(), next.fits_any_route()
  proved require identical(next.site, @site)
  claim identical(@site, old @site)

  @moves.edit_value(moves => moves.extend(next.moves.value))
}

// The moves that this route has made since it was `earlier`, or none if it hasn't made any.
pub fn Route.detour_since(self, earlier: Route) -> Detour? {
  claim if result is some(detour) { @is_on(detour.site) }

  (before, moves) = split(@trail, @depth - earlier.depth)
  if moves.is_empty() { return none }

  start = before.value.end()
  earlier_stops = stops_before(start, moves)
  Detour { site: @site, start, moves: Frozen.of(moves), earlier_stops }
}

fn stops_before(start: Id, moves: [Move]) -> List<Id> {
  claim every at, move in moves {
    if move is :back(id) { id == start or result.has(id) or visits(moves[..at], id) }
  }

  var stops = List<Id>(), visited = Set<Id>()
  for at, move in moves {
    invariant every id in visited { visits(moves[..at], id) }

    if visited.add(move.end()) and move is :back(id) and id != start { stops.push(id) }
  }

  stops
}

// Returns none unless this route would have made just the same moves itself. So it has to be in the
// very layer that the detour starts from, and `back_to` has to lead it to the same layers.
pub fn Route.with_detour(self, detour: Detour) -> Route? {
  proved require @is_on(detour.site)
  claim if result is some(longer) {
    longer.is_on(@site) and longer.made() == @made() + detour.made()
  }

  if detour.start != @end() { return none }
  if not detour.earlier_stops.all(id => @last_stop_in(@site.place_of(id)) == id) { return none }

  Route { site: @site, trail: Frozen.of(Trail.shared(@trail, detour.moves)), depth: @depth + 1 }
}
