// Runs a `repeat` breadth first, so that each walker's nearest answers come first.
import ./branch { Branch }
import ./chart { Chart, Trip }
import ./filter { Judge }
import ./script { Repeat }
import ./site { Site }
import ./walker { State, Walker, is_on }

// A walker that has been through the body of a `repeat` this many times, and its state's number.
// It's a return if the state has had a round before.
data Entrant { trip: Trip, state: Size, rounds: Size, is_return: Bool = false }

// The walkers that are waiting for another round. This is why a loop can't trap a walker: a site
// has only so many states, and a walker that comes back to one is turned away.
type Frontier {
  waiting: Deque<Entrant> = Deque(),
  numbers: Map<State, Size> = Map(),  // for each state that has been reached
  fewest_rounds: List<Size?> = [],  // for each number, or none if it hasn't been let in
  let_in: Size = 0,  // how many states have been let in. The limit has stopped the rest.
  sent: ProofOnly<List<Entrant>> = proof_only([]),  // all that have left `waiting`
}
  claim are_recorded(@sent + @waiting.items(), @fewest_rounds)
  claim none_returns(@sent + @waiting.items())
  claim every entrant in @sent + @waiting.items() { is_numbered(entrant, @numbers) }
  claim every _, number in @numbers { number < @fewest_rounds.size }
  claim @let_in == @fewest_rounds.count(fewest => fewest is not none)

spec fn is_numbered(entrant: Entrant, numbers: Map<State, Size>) -> Bool {
  if entrant.trip is :walked(present) { numbers.get(present.state()) == entrant.state }
}

spec fn are_recorded(entrants: [Entrant], fewest_rounds: [Size?]) -> Bool {
  every entrant in entrants {
    entrant.state < fewest_rounds.size
      and fewest_rounds[entrant.state] is some(fewest)
      and fewest <= entrant.rounds
  }
}

// A state only gets another round if it's reached in fewer rounds than ever before, which a walker
// can't do by going round a loop.
spec fn none_returns(entrants: [Entrant]) -> Bool {
  every at, later in entrants {
    every earlier in entrants[..at] {
      if earlier.state == later.state { later.rounds < earlier.rounds }
    }
  }
}

spec fn Frontier.is_on(self, dig: Frozen<Site>) -> Bool {
  every entrant in @waiting { entrant.trip.is_on(dig) }
}

fn Frontier.next(edit self) -> Entrant? {
  entrant = try @waiting.pop_front()
  @sent = proof_only(@sent + [entrant])
  entrant
}

fn Frontier.number(edit self, state: State) -> Size {
  claim @numbers.get(state) == result
  claim identical(@waiting, old @waiting), identical(@sent, old @sent)

  // No walker is turned away from a state that none has been in.
  claim if (old @numbers).has(state) {
    identical(self, old self)
  } else {
    result == old @fewest_rounds.size and @fewest_rounds == old @fewest_rounds + [none]
  }

  if @numbers.get(state) is some(known) { return known }
  @numbers[state] = @fewest_rounds.size
  @fewest_rounds.push(none)
  @fewest_rounds.size - 1
}

fn Frontier.offer_walker(edit self, take arrival: Walker, rounds: Size, max_rounds: Int?) {
  state = @number(arrival.state())
  @offer(Entrant { trip: :walked(arrival), state, rounds }, max_rounds)
}

fn Frontier.is_any_stopped(self) -> Bool {
  claim result == @fewest_rounds.has(none)

  @let_in < @fewest_rounds.size
}

fn Frontier.offer(edit self, take entrant: Entrant, max_rounds: Int?) {
  require entrant.state < @fewest_rounds.size
  proved require is_numbered(entrant, @numbers)

  spec before = (old @fewest_rounds)[old entrant.state]
  spec is_let_in = earns_round(old entrant.rounds, before, max_rounds, (old self).is_any_stopped())
  spec admitted = Entrant { ..old entrant, is_return: before is not none }

  claim identical(
    @waiting.items(),
    if is_let_in { old @waiting.items() + [admitted] } else { old @waiting.items() },
  )

  // Nothing else is recorded, so no walker is turned away from a state that none has been in.
  claim @fewest_rounds.size == old @fewest_rounds.size
  claim every state, fewest in @fewest_rounds {
    if is_let_in and state == old entrant.state {
      fewest == old entrant.rounds
    } else {
      fewest == (old @fewest_rounds)[state]
    }
  }

  earlier = @fewest_rounds[entrant.state]
  if not earns_round(entrant.rounds, earlier, max_rounds, @is_any_stopped()) { return }
  if earlier is none { @let_in += 1 }
  @fewest_rounds[entrant.state] = entrant.rounds
  @waiting.push_back(Entrant { ..entrant, is_return: earlier is not none })
}

// Returns the next entrant that has to walk its round. Those before it take theirs on the chart,
// since all that finish those rounds have been passed on already.
fn Frontier.next_uncharted(
  edit self,
  edit chart: Chart,
  rule: Repeat,
  edit judge: Judge,
) -> Entrant? {
  proved require @is_on(judge.site), chart.is_on(judge.site)
  claim @is_on(judge.site), chart.is_on(judge.site), identical(judge.site, old judge.site)
  claim if result is some(next) { next.trip.is_on(judge.site) }
  claim (old @sent).is_prefix_of(@sent)

  loop {
    entrant = try @next()
    if not entrant.is_return { return entrant }
    legs = chart.legs_from(entrant.trip, entrant.state, rule.body.steps, @numbers, edit judge)
      else return entrant
    earlier = chart.log(entrant.trip)
    for leg in legs.first..legs.end {
      onward = Entrant {
        trip: :charted(earlier, leg),
        state: chart.state_after(leg),
        rounds: entrant.rounds + 1,
      }

      @offer(onward, rule.max_rounds)
    }
  }
}

// `earlier` is the fewest rounds in which a walker has reached the same state, if one has.
fn earns_round(rounds: Size, earlier: Size?, max_rounds: Int?, is_any_stopped: Bool) -> Bool {
  // A walker that has come round a loop, and so has only used up rounds, never goes round again.
  claim if earlier is some(fewest) and fewest <= rounds { not result }

  // A walker in a new state is only stopped by the script's own limit.
  claim if earlier is none {
    result == not (max_rounds is some(limit) and rounds >= limit)
  }

  // A known state gets another round only if the limit has stopped a walker, and this one has more
  // left.
  claim if earlier is some(fewest) and rounds < fewest {
    result == (is_any_stopped and max_rounds is some(limit) and rounds < limit)
  }

  limit = max_rounds else return earlier is none

  fewest = earlier else return rounds < limit

  // A walker that reaches a known state in fewer rounds can get further than the earlier one did,
  // but only by way of a state where the limit stopped one.
  is_any_stopped and rounds < min(limit, fewest)
}

// A copy of the body, and which round it was for the last walker to take it. It leaves out what it
// has given before, so it won't do for a walker in an earlier round, which has more to spare.
type Round { body: Branch, number: Size }

spec fn are_on(rounds: [Round], dig: Frozen<Site>) -> Bool {
  every round in rounds { round.body.is_on(dig) }
}

// Each copy may hold the whole site, so only those for the first few rounds are kept.
const max_bodies = 16

pub type Repetition {
  frontier: Frontier = Frontier {},
  chart: Chart = Chart(),
  rounds: List<Round> = [],  // in the order of their numbers
  current: Size = 0,         // the position of the one that was taken last
}

pub fn Repetition.new() -> Repetition { Repetition {} }

pub spec fn Repetition.is_on(self, dig: Frozen<Site>) -> Bool {
  @frontier.is_on(dig) and @chart.is_on(dig) and are_on(@rounds, dig)
}

pub fn Repetition.feed(edit self, rule: Repeat, take arrival: Walker) {
  proved require @is_on(arrival.route.site)
  claim @is_on(old arrival.route.site)
  claim (old @frontier.sent).is_prefix_of(@frontier.sent)

  // Unless the limit has stopped them, earlier arrivals have found all that lies beyond where they
  // went, in whichever round they got there.
  if not @frontier.is_any_stopped() {
    for edit round in @rounds { round.number = 0 }
  }

  @chart.clear_trips()
  @frontier.offer_walker(arrival, 0, rule.max_rounds)
}

// Returns the next walker to pass on, or none if it needs another to be fed in.
pub fn Repetition.next(edit self, rule: Repeat, edit judge: Judge) -> Walker? {
  proved require @is_on(judge.site)
  claim @is_on(judge.site), is_on(result, judge.site), identical(judge.site, old judge.site)
  claim (old @frontier.sent).is_prefix_of(@frontier.sent)

  loop {
    (finisher, rounds) = try @next_finisher(rule, edit judge)
    if rule.until is some(goal) and judge.apply(goal, finisher) is some(arrived) { return arrived }

    @frontier.offer_walker(finisher, rounds, rule.max_rounds)
    if rule.until is none { return finisher }
  }
}

// Returns the next walker to finish a round.
fn Repetition.next_finisher(edit self, rule: Repeat, edit judge: Judge) -> (Walker, Size)? {
  proved require @is_on(judge.site)
  claim @is_on(judge.site), is_on(result?.0, judge.site), identical(judge.site, old judge.site)
  claim (old @frontier.sent).is_prefix_of(@frontier.sent)

  loop {
    if edit @rounds.get(@current) is some(round) and round.body.next(edit judge) is some(found) {
      return (found, round.number)
    }

    entrant = try @frontier.next_uncharted(edit @chart, rule, edit judge)
    @current = begin_round(edit @rounds, rule, entrant.rounds + 1)
    @rounds[@current].body.send(@chart.walker_after(entrant.trip, judge.site), judge)
  }
}

// Returns the position of the latest body that will do for this round.
fn begin_round(edit rounds: List<Round>, rule: Repeat, number: Size) -> Size {
  claim every dig: Frozen<Site> {
    if are_on(old rounds, dig) { are_on(rounds, dig) }
  }

  if rounds.find_last_where(round => round.number <= number) is some(at) {
    rounds[at].number = number
    return at
  }

  rounds.insert(0, Round { body: Branch(rule.body), number })
  rounds.truncate(max_bodies)
  0
}
