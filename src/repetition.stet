// Runs a `repeat` breadth first, so that each walker's nearest answers come first. It has three
// parts, which all the walkers that arrive share:
// - The frontier queues walkers for their next round, and turns away any that can find nothing new.
//   That alone is what makes a repeat end.
// - The bodies are where a walker from the frontier takes its round. Each walker that finishes the
//   round is passed on, and is offered to the frontier for another.
// - The chart stands in for the bodies when the frontier lets a walker return to a state, which it
//   only does once a `max` has stopped another. That round has nothing new to pass on, so it's
//   enough to look up where it leads, and offer those states to the frontier.
import ./bodies { Bodies }
import ./cache { Cache }
import ./chart { Chart }
import ./filter
import ./frontier { Entrant, Frontier }
import ./plan { Repeat }
import ./site { Site }
import ./walker { Walker, is_on }

pub type Repetition {
  frontier: Frontier = Frontier(),
  bodies: Bodies = Bodies(),
  chart: Chart = Chart(),
  round: Size = 0,  // the round that's being taken in the bodies, where a walker's first is 1
}

pub fn Repetition.new() -> Repetition { Repetition {} }

pub spec fn Repetition.is_on(self, dig: Frozen<Site>) -> Bool {
  @frontier.is_on(dig) and @bodies.is_on(dig) and @chart.is_on(dig)
}

// Takes another walker, once `next` has no more for the last one.
pub fn Repetition.feed(edit self, rule: Repeat, take arrival: Walker) {
  proved require @is_on(arrival.route.site)
  claim @is_on(old arrival.route.site)
  claim (old @frontier.sent).is_prefix_of(@frontier.sent)

  // Unless the limit has stopped them, earlier arrivals have found all that lies beyond where they
  // went, in whichever round they got there.
  if not @frontier.is_any_stopped() { @bodies.open_to_every_round() }

  @chart.clear_trips()
  @frontier.offer_walker(arrival, rounds_taken: 0, max_rounds: rule.max_rounds)
}

// Returns the next walker to pass on, or none if it needs another to be fed in.
pub fn Repetition.next(edit self, rule: Repeat, edit cache: Cache) -> Walker? {
  proved require @is_on(cache.site)
  claim @is_on(cache.site), is_on(result, cache.site), identical(cache.site, old cache.site)
  claim (old @frontier.sent).is_prefix_of(@frontier.sent)

  loop {
    finisher = try @next_finisher(rule, edit cache)
    if rule.until is some(goal) and filter.apply(goal, finisher, edit cache) is some(arrived) {
      return arrived
    }

    @frontier.offer_walker(finisher, @round, rule.max_rounds)
    if rule.until is none { return finisher }
  }
}

// Returns the next walker to finish a round.
fn Repetition.next_finisher(edit self, rule: Repeat, edit cache: Cache) -> Walker? {
  proved require @is_on(cache.site)
  claim @is_on(cache.site), is_on(result, cache.site), identical(cache.site, old cache.site)
  claim (old @frontier.sent).is_prefix_of(@frontier.sent)

  loop {
    if @bodies.next(edit cache) is some(finisher) { return finisher }

    entrant = try @next_uncharted(rule, edit cache)
    @round = entrant.rounds_taken + 1
    @bodies.send(rule.body, @round, @chart.walker_after(entrant.trip, cache.site), cache)
  }
}

// Returns the next entrant that has to walk its round. Those before it take theirs on the chart,
// since all that finish those rounds have been passed on already.
fn Repetition.next_uncharted(edit self, rule: Repeat, edit cache: Cache) -> Entrant? {
  proved require @is_on(cache.site)
  claim @is_on(cache.site), identical(cache.site, old cache.site)
  claim if result is some(next) { next.trip.is_on(cache.site) }
  claim (old @frontier.sent).is_prefix_of(@frontier.sent)

  loop {
    entrant = try @frontier.next()
    if not entrant.is_return { return entrant }
    legs = @chart.legs_from(
      entrant.trip,
      entrant.state_number,
      rule.body.steps,
      @frontier.numbers,
      edit cache,
    ) else return entrant
    earlier = @chart.log(entrant.trip)
    for leg in legs.first..legs.end {
      onward = Entrant {
        trip: :charted(earlier, leg),
        state_number: @chart.state_number_after(leg),
        rounds_taken: entrant.rounds_taken + 1,
      }

      @frontier.offer(onward, rule.max_rounds)
    }
  }
}
