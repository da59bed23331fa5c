// The queue of walkers that are waiting for another round of a `repeat`. A site has only so many
// states, and a walker that comes back to one is turned away, so a loop can't trap it.
import ./chart { Trip }
import ./site { Site }
import ./walker { State, Walker }

// A frontier numbers states in the order that it meets them. A number is much quicker to look up.
pub type StateNumber = Size

pub data Entrant {
  trip: Trip,
  state_number: StateNumber,
  rounds_taken: Size,
  is_return: Bool = false,  // The frontier sets this if the state has had a round before.
}

pub type Frontier {
  waiting: Deque<Entrant> = Deque(),
  pub readonly numbers: Map<State, StateNumber> = Map(),
  fewest_rounds: List<Size?> = [],  // for each state's number, or none if it hasn't been let in
  let_in: Size = 0,  // how many states have been let in. The limit has stopped the rest.
  pub readonly sent: ProofOnly<List<Entrant>> = proof_only([]),  // all that have left `waiting`
}
  claim are_recorded(@sent + @waiting.items(), @fewest_rounds)
  claim none_returns(@sent + @waiting.items())
  claim every entrant in @sent + @waiting.items() { is_numbered(entrant, @numbers) }
  claim every _, number in @numbers { number < @fewest_rounds.size }
  claim @let_in == @fewest_rounds.count(fewest => fewest is not none)

spec fn is_numbered(entrant: Entrant, numbers: Map<State, StateNumber>) -> Bool {
  if entrant.trip is :walked(present) { numbers.get(present.state()) == entrant.state_number }
}

spec fn are_recorded(entrants: [Entrant], fewest_rounds: [Size?]) -> Bool {
  every entrant in entrants {
    entrant.state_number < fewest_rounds.size
      and fewest_rounds[entrant.state_number] is some(fewest)
      and fewest <= entrant.rounds_taken
  }
}

// A state only gets another round if it's reached in fewer rounds than ever before, which a walker
// can't do by going round a loop.
spec fn none_returns(entrants: [Entrant]) -> Bool {
  every at, later in entrants {
    every earlier in entrants[..at] {
      if earlier.state_number == later.state_number { later.rounds_taken < earlier.rounds_taken }
    }
  }
}

pub fn Frontier.new() -> Frontier { Frontier {} }

pub spec fn Frontier.is_on(self, dig: Frozen<Site>) -> Bool {
  every entrant in @waiting { entrant.trip.is_on(dig) }
}

pub fn Frontier.next(edit self) -> Entrant? {
  entrant = try @waiting.pop_front()
  @sent = proof_only(@sent + [entrant])
  entrant
}

fn Frontier.number_of(edit self, state: State) -> StateNumber {
  claim @numbers.get(state) == result
  claim identical(@waiting, old @waiting), identical(@sent, old @sent)

  // No walker is turned away from a state that none has been in.
  claim if (old @numbers).has(state) {
    identical(self, old self)
  } else {
    result == old @fewest_rounds.size and @fewest_rounds == old @fewest_rounds + [none]
  }

  if @numbers.get(state) is some(known) { return known }
  @numbers[state] = @fewest_rounds.size
  @fewest_rounds.push(none)
  @fewest_rounds.size - 1
}

pub fn Frontier.offer_walker(
  edit self,
  take arrival: Walker,
  rounds_taken: Size,
  max_rounds: Int?,
) {
  state_number = @number_of(arrival.state())
  @offer(Entrant { trip: :walked(arrival), state_number, rounds_taken }, max_rounds)
}

// Whether there's a state that walkers have only reached with no rounds left.
pub fn Frontier.is_any_stopped(self) -> Bool {
  claim result == @fewest_rounds.has(none)

  @let_in < @fewest_rounds.size
}

pub fn Frontier.offer(edit self, take entrant: Entrant, max_rounds: Int?) {
  require entrant.state_number < @fewest_rounds.size
  proved require is_numbered(entrant, @numbers)

  spec before = (old @fewest_rounds)[old entrant.state_number]
  spec is_let_in =
    earns_round(old entrant.rounds_taken, before, max_rounds, (old self).is_any_stopped())
  spec admitted = Entrant { ..old entrant, is_return: before is not none }

  claim identical(
    @waiting.items(),
    if is_let_in { old @waiting.items() + [admitted] } else { old @waiting.items() },
  )

  // Nothing else is recorded, so no walker is turned away from a state that none has been in.
  claim @fewest_rounds.size == old @fewest_rounds.size
  claim every number, fewest in @fewest_rounds {
    if is_let_in and number == old entrant.state_number {
      fewest == old entrant.rounds_taken
    } else {
      fewest == (old @fewest_rounds)[number]
    }
  }

  earlier = @fewest_rounds[entrant.state_number]
  if not earns_round(entrant.rounds_taken, earlier, max_rounds, @is_any_stopped()) { return }
  if earlier is none { @let_in += 1 }
  @fewest_rounds[entrant.state_number] = entrant.rounds_taken
  @waiting.push_back(Entrant { ..entrant, is_return: earlier is not none })
}

// `earlier` is the fewest rounds in which a walker has reached the same state, if one has.
fn earns_round(rounds_taken: Size, earlier: Size?, max_rounds: Int?, is_any_stopped: Bool) -> Bool {
  // A walker that has come round a loop, and so has only used up rounds, never goes round again.
  claim if earlier is some(fewest) and fewest <= rounds_taken { not result }

  // A walker in a new state is only stopped by the script's own limit.
  claim if earlier is none {
    result == not (max_rounds is some(limit) and rounds_taken >= limit)
  }

  // A known state gets another round only if the limit has stopped a walker, and this one has more
  // left.
  claim if earlier is some(fewest) and rounds_taken < fewest {
    result == (is_any_stopped and max_rounds is some(limit) and rounds_taken < limit)
  }

  limit = max_rounds else return earlier is none

  fewest = earlier else return rounds_taken < limit

  // A walker that reaches a known state in fewer rounds can get further than the earlier one did,
  // but only by way of a state where the limit stopped one.
  is_any_stopped and rounds_taken < min(limit, fewest)
}
