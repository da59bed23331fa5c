// Where each round of a `repeat` has led. Once its limit has stopped a walker, each later one may
// have to go over the same ground to get a little further. With a chart that takes no steps, and
// its route is only put together if it does get further.
import ./cache { Cache }
import ./flow { Flow }
import ./frontier { StateNumber }
import ./memory { Memory }
import ./plan { Step, Walk }
import ./route { Detour }
import ./site { Id, Site }
import ./walker { State, Walker, is_on }

// A round with more moves than this isn't charted. Walkers that take such rounds share much of the
// work, which a chart would repeat for each of them.
const max_round_moves = 64

// One way through a round, and where that leaves a walker.
data Leg { state_number: StateNumber, end: Id, moves: Detour?, memory: Frozen<Memory> }

// The positions of one round's legs in the chart.
pub data Legs { first: Size, end: Size }

// The legs that lead from one layer or find, or none if its round has to be walked. A state may
// have several of these, since a route depends on which layer of its place it starts from.
data Departure { start: Id, legs: Legs? }

// A walker, or the one that would follow a leg from the end of a logged trip.
pub type Trip = walked(Walker) | charted(earlier: Size, leg: Size)

pub type Chart {
  legs: List<Leg> = [],
  departures: List<List<Departure>> = [],  // for each state's number
  trips: List<Trip> = [],  // those that have been logged since the repeat's last walker arrived
}

pub fn Chart.new() -> Chart { Chart {} }

pub spec fn Trip.is_on(self, dig: Frozen<Site>) -> Bool {
  if self is :walked(present) { is_on(present, dig) }
}

pub spec fn Chart.is_on(self, dig: Frozen<Site>) -> Bool {
  (every trip in @trips { trip.is_on(dig) }) and are_on(@legs, dig)
}

spec fn are_on(legs: [Leg], dig: Frozen<Site>) -> Bool {
  every leg in legs {
    if leg.moves is some(detour) { identical(detour.site, dig) }
  }
}

// Returns the number by which other trips can continue this one, until the trips are cleared.
pub fn Chart.log(edit self, take trip: Trip) -> Size {
  @trips.push(trip)
  @trips.size - 1
}

pub fn Chart.clear_trips(edit self) { @trips.clear() }

pub fn Chart.state_number_after(self, leg: Size) -> StateNumber { @legs[leg].state_number }

// Returns the legs of a round from the end of a trip, or none if the round has to be walked. The
// repeat has to have taken a round from that state before, and numbered all that went on from it.
pub fn Chart.legs_from(
  edit self,
  trip: Trip,
  state_number: StateNumber,
  body: Walk,
  numbers: Map<State, StateNumber>,
  edit cache: Cache,
) -> Legs? {
  proved require @is_on(cache.site), trip.is_on(cache.site)
  claim @is_on(cache.site), identical(cache.site, old cache.site)

  start = match trip {
    :walked(present) => present.route.end()
    :charted(_, leg) => @legs[leg].end
  }

  @departures.grow_to(state_number + 1, [])
  if @departures[state_number].first_where(departure => departure.start == start) is some(known) {
    return known.legs
  }

  var legs: Legs? = none
  if not goes_far(body)
      and survey(body, @walker_after(trip, cache.site), numbers, edit cache) is some(found) {
    legs = Legs { first: @legs.size, end: @legs.size + found.size }
    @legs.extend(found)
  }

  @departures[state_number].push(Departure { start, legs })
  legs
}

// Whether walkers that take these steps in turn may share a long search.
fn goes_far(steps: [Step]) -> Bool {
  not plan.is_choosy(steps) and steps.any(step => match step {
    :repeat(_) | :dated_by(_) => true
    :either(walks) => walks.any(walk => goes_far(walk.steps))
    else => false
  })
}

// Takes a round afresh, so that none of its legs is left out for having been taken before.
fn survey(
  body: Walk,
  start: Walker,
  numbers: Map<State, StateNumber>,
  edit cache: Cache,
) -> List<Leg>? {
  proved require is_on(start, cache.site)
  claim identical(cache.site, old cache.site)
  claim if result is some(legs) { are_on(legs, cache.site) }

  var finishers = Flow(body, [start]), legs = List<Leg>(), move_count = 0
  while finishers.next(edit cache) is some(finisher) {
    moves = finisher.route.detour_since(start.route)
    if moves is some(detour) {
      move_count += detour.size()
      if move_count > max_round_moves or not detour.fits_any_route() { return none }
    }

    // One that has no number has met the `until`, and goes no further.
    if numbers.get(finisher.state()) is some(state_number) {
      legs.push(Leg { state_number, end: finisher.route.end(), moves, memory: finisher.memory })
    }
  }

  legs
}

// A logged trip that has no walker yet, and its last leg.
data Unwalked { trip: Size, leg: Size }

// Adding legs to a route one by one would take most of the time, so this many are joined first.
const legs_per_detour = 32

// Some of the logged trips on the way become walkers too, for other trips to continue from.
pub fn Chart.walker_after(edit self, take trip: Trip, dig: Frozen<Site>) -> Walker {
  proved require @is_on(dig), trip.is_on(dig)
  claim @is_on(dig), is_on(result, dig)

  if trip is :walked(present) { return present }

  var unwalked = List<Unwalked>(), at = @log(trip)
  while @trips[at] is :charted(earlier, leg) {
    unwalked.push(Unwalked { trip: at, leg })
    at = earlier
  }

  :walked(known) = @trips[at] else panic("the loop ends at a walker")
  var traveller = copy known
  unwalked.reverse()
  for stretch in unwalked.chunks(legs_per_detour) {
    invariant @is_on(dig), is_on(traveller, dig)

    traveller = @take_legs(traveller, stretch)
    @trips[stretch[stretch.size - 1].trip] = :walked(traveller)
  }

  traveller
}

fn Chart.take_legs(self, traveller: Walker, stretch: [Unwalked]) -> Walker {
  proved require are_on(@legs, traveller.route.site)
  claim is_on(result, traveller.route.site)

  var joined: Detour? = none
  for unwalked in stretch {
    invariant if joined is some(detour) { identical(detour.site, traveller.route.site) }

    moves = @legs[unwalked.leg].moves else continue
    if edit joined is some(detour) { detour.extend(moves) } else { joined = copy moves }
  }

  changed = traveller.with_memory(@legs[stretch[stretch.size - 1].leg].memory)
  changed.with_detour(joined else return changed) else panic("a leg fits any route to its start")
}
