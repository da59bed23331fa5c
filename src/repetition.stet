// Runs a `repeat` breadth first, so that each walker's nearest answers come first.
import ./branch { Branch }
import ./chart { Chart }
import ./filter { Judge }
import ./frontier { Entrant, Frontier }
import ./script { Repeat }
import ./site { Site }
import ./walker { Walker, is_on }

// A copy of the body, and which round it was for the last walker to take it. It leaves out what it
// has given before, so it won't do for a walker in an earlier round, which has more to spare.
type Round { body: Branch, number: Size }

spec fn are_on(rounds: [Round], dig: Frozen<Site>) -> Bool {
  every round in rounds { round.body.is_on(dig) }
}

// Each copy may hold the whole site, so only those for the first few rounds are kept.
const max_bodies = 16

pub type Repetition {
  frontier: Frontier = Frontier(),
  chart: Chart = Chart(),
  rounds: List<Round> = [],  // in the order of their numbers
  current: Size = 0,         // the position of the one that was taken last
}

pub fn Repetition.new() -> Repetition { Repetition {} }

pub spec fn Repetition.is_on(self, dig: Frozen<Site>) -> Bool {
  @frontier.is_on(dig) and @chart.is_on(dig) and are_on(@rounds, dig)
}

pub fn Repetition.feed(edit self, rule: Repeat, take arrival: Walker) {
  proved require @is_on(arrival.route.site)
  claim @is_on(old arrival.route.site)
  claim (old @frontier.sent).is_prefix_of(@frontier.sent)

  // Unless the limit has stopped them, earlier arrivals have found all that lies beyond where they
  // went, in whichever round they got there.
  if not @frontier.is_any_stopped() {
    for edit round in @rounds { round.number = 0 }
  }

  @chart.clear_trips()
  @frontier.offer_walker(arrival, 0, rule.max_rounds)
}

// Returns the next walker to pass on, or none if it needs another to be fed in.
pub fn Repetition.next(edit self, rule: Repeat, edit judge: Judge) -> Walker? {
  proved require @is_on(judge.site)
  claim @is_on(judge.site), is_on(result, judge.site), identical(judge.site, old judge.site)
  claim (old @frontier.sent).is_prefix_of(@frontier.sent)

  loop {
    (finisher, rounds) = try @next_finisher(rule, edit judge)
    if rule.until is some(goal) and judge.apply(goal, finisher) is some(arrived) { return arrived }

    @frontier.offer_walker(finisher, rounds, rule.max_rounds)
    if rule.until is none { return finisher }
  }
}

// Returns the next walker to finish a round.
fn Repetition.next_finisher(edit self, rule: Repeat, edit judge: Judge) -> (Walker, Size)? {
  proved require @is_on(judge.site)
  claim @is_on(judge.site), is_on(result?.0, judge.site), identical(judge.site, old judge.site)
  claim (old @frontier.sent).is_prefix_of(@frontier.sent)

  loop {
    if edit @rounds.get(@current) is some(round) and round.body.next(edit judge) is some(found) {
      return (found, round.number)
    }

    entrant = try @next_uncharted(rule, edit judge)
    @current = begin_round(edit @rounds, rule, entrant.rounds_taken + 1)
    @rounds[@current].body.send(@chart.walker_after(entrant.trip, judge.site), judge)
  }
}

// Returns the next entrant that has to walk its round. Those before it take theirs on the chart,
// since all that finish those rounds have been passed on already.
fn Repetition.next_uncharted(edit self, rule: Repeat, edit judge: Judge) -> Entrant? {
  proved require @is_on(judge.site)
  claim @is_on(judge.site), identical(judge.site, old judge.site)
  claim if result is some(next) { next.trip.is_on(judge.site) }
  claim (old @frontier.sent).is_prefix_of(@frontier.sent)

  loop {
    entrant = try @frontier.next()
    if not entrant.is_return { return entrant }
    legs = @chart.legs_from(
      entrant.trip,
      entrant.state_number,
      rule.body.steps,
      @frontier.numbers,
      edit judge,
    ) else return entrant
    earlier = @chart.log(entrant.trip)
    for leg in legs.first..legs.end {
      onward = Entrant {
        trip: :charted(earlier, leg),
        state_number: @chart.state_after(leg),
        rounds_taken: entrant.rounds_taken + 1,
      }

      @frontier.offer(onward, rule.max_rounds)
    }
  }
}

// Returns the position of the latest body that will do for this round.
fn begin_round(edit rounds: List<Round>, rule: Repeat, number: Size) -> Size {
  claim every dig: Frozen<Site> {
    if are_on(old rounds, dig) { are_on(rounds, dig) }
  }

  if rounds.find_last_where(round => round.number <= number) is some(at) {
    rounds[at].number = number
    return at
  }

  rounds.insert(0, Round { body: Branch(rule.body), number })
  rounds.truncate(max_bodies)
  0
}
