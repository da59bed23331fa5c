// Runs a `repeat` breadth first, so that each walker's nearest answers come first.
import ./branch { Branch }
import ./filter { Judge }
import ./script { Repeat }
import ./site { Site }
import ./walker { State, Walker, is_on }

// A walker that has been through the body of a `repeat` this many times.
data Entrant { walker: Walker, rounds: Size }

// The walkers that are waiting for another round. This is why a loop can't trap a walker: a site
// has only so many states, and a walker that comes back to one is turned away.
type Frontier {
  waiting: Deque<Entrant> = Deque(),
  fewest_rounds: Map<State, Size> = Map(),  // for each state that has been let in
  stopped: Set<State> = Set(),  // those that have only been reached with no rounds left
  sent: ProofOnly<List<Entrant>> = proof_only([]),  // all that have left `waiting`
}
  claim are_recorded(@sent + @waiting.items(), @fewest_rounds)
  claim none_returns(@sent + @waiting.items())

spec fn are_recorded(entrants: [Entrant], fewest_rounds: Map<State, Size>) -> Bool {
  every entrant in entrants {
    fewest_rounds.get(entrant.walker.state()) is some(fewest) and fewest <= entrant.rounds
  }
}

// A state only gets another round if it's reached in fewer rounds than ever before, which a walker
// can't do by going round a loop.
spec fn none_returns(entrants: [Entrant]) -> Bool {
  every at, later in entrants {
    every earlier in entrants[..at] {
      if earlier.walker.state() == later.walker.state() { later.rounds < earlier.rounds }
    }
  }
}

fn Frontier.next(edit self) -> Entrant? {
  entrant = try @waiting.pop_front()
  @sent = proof_only(@sent + [entrant])
  entrant
}

fn Frontier.offer(edit self, take entrant: Entrant, max_rounds: Int?) {
  spec offered = (old entrant).walker.state()
  spec is_let_in = earns_round(
    old entrant.rounds,
    (old @fewest_rounds).get(offered),
    max_rounds,
    old @stopped.size > 0,
  )

  claim identical(
    @waiting.items(),
    if is_let_in { old @waiting.items() + [old entrant] } else { old @waiting.items() },
  )

  // Nothing else is recorded, so no walker is turned away from a state that none has been in.
  claim every other: State {
    if is_let_in and other == offered {
      @fewest_rounds.get(other) == old entrant.rounds
    } else {
      @fewest_rounds.get(other) == (old @fewest_rounds).get(other)
    }
  }

  state = entrant.walker.state()
  earlier = @fewest_rounds.get(state).map(fewest => fewest)
  if not earns_round(entrant.rounds, earlier, max_rounds, @stopped.size > 0) {
    if earlier is none { @stopped.add(state) }
    return
  }

  @stopped.swap_remove(state)
  @fewest_rounds[state] = entrant.rounds
  @waiting.push_back(entrant)
}

// `earlier` is the fewest rounds in which a walker has reached the same state, if one has.
fn earns_round(rounds: Size, earlier: Size?, max_rounds: Int?, is_any_stopped: Bool) -> Bool {
  // A walker that has come round a loop, and so has only used up rounds, never goes round again.
  claim if earlier is some(fewest) and fewest <= rounds { not result }

  // A walker in a new state is only stopped by the script's own limit.
  claim if earlier is none {
    result == not (max_rounds is some(limit) and rounds >= limit)
  }

  // A known state gets another round only if the limit has stopped a walker, and this one has more
  // left.
  claim if earlier is some(fewest) and rounds < fewest {
    result == (is_any_stopped and max_rounds is some(limit) and rounds < limit)
  }

  limit = max_rounds else return earlier is none

  fewest = earlier else return rounds < limit

  // A walker that reaches a known state in fewer rounds can get further than the earlier one did,
  // but only by way of a state where the limit stopped one.
  is_any_stopped and rounds < min(limit, fewest)
}

// The body, and which round it is for the walker that's in it.
type Round { body: Branch, number: Size }

pub type Repetition { frontier: Frontier, round: Round? }

pub fn Repetition.new() -> Repetition { Repetition { frontier: Frontier {}, round: none } }

pub spec fn Repetition.is_on(self, dig: Frozen<Site>) -> Bool {
  (every entrant in @frontier.waiting { is_on(entrant.walker, dig) })
    and if @round is some(round) { round.body.is_on(dig) }
}

pub fn Repetition.feed(edit self, rule: Repeat, take arrival: Walker) {
  proved require @is_on(arrival.route.site)
  claim @is_on(old arrival.route.site)
  claim (old @frontier.sent).is_prefix_of(@frontier.sent)

  if @round is none { @round = Round { body: Branch(rule.body), number: 0 } }

  // Unless the limit has stopped them, earlier arrivals have found all that lies beyond where they
  // went, in whichever round they got there.
  if edit @round is some(round) and @frontier.stopped.size == 0 { round.number = 0 }

  @frontier.offer(Entrant { walker: arrival, rounds: 0 }, rule.max_rounds)
}

// Returns the next walker to pass on, or none if it needs another to be fed in.
pub fn Repetition.next(edit self, rule: Repeat, edit judge: Judge) -> Walker? {
  proved require @is_on(judge.site)
  claim @is_on(judge.site), is_on(result, judge.site), identical(judge.site, old judge.site)
  claim (old @frontier.sent).is_prefix_of(@frontier.sent)

  loop {
    finisher = try @next_finisher(rule, edit judge)
    if rule.until is some(goal) and judge.apply(goal, finisher.walker) is some(arrived) {
      return arrived
    }

    @frontier.offer(finisher, rule.max_rounds)
    if rule.until is none { return finisher.walker }
  }
}

// Returns the next walker to finish a round.
fn Repetition.next_finisher(edit self, rule: Repeat, edit judge: Judge) -> Entrant? {
  proved require @is_on(judge.site)
  claim @is_on(judge.site), is_on(result?.walker, judge.site), identical(judge.site, old judge.site)
  claim (old @frontier.sent).is_prefix_of(@frontier.sent)

  edit round = @round else return none
  loop {
    if round.body.next(edit judge) is some(found) {
      return Entrant { walker: found, rounds: round.number }
    }

    entrant = try @frontier.next()

    // The body has to forget where it went in later rounds, since this walker has more to spare.
    if entrant.rounds + 1 < round.number { round.body = Branch(rule.body) }
    round.number = entrant.rounds + 1
    round.body.send(entrant.walker, judge)
  }
}
