// Runs a walk lazily. Each step is a stage, which only asks the one before it for a walker when it
// has nothing more to pass on.
import ./batch { Batch }
import ./branch { Branch }
import ./cache { Cache }
import ./descent { Descent }
import ./filter
import ./links
import ./plan { Step, Walk }
import ./planner
import ./ranking
import ./repetition { Repetition }
import ./script { Question }
import ./site { Site }
import ./walker { Sieve, Walker, are_on, is_on }

// The answers to a question, each of which is only worked out when it's asked for.
pub type Answers { flow: Flow, cache: Cache }
  // No walker leaves the site that was asked about, so one's evidence can serve for another.
  claim @flow.is_on(@cache.site)

pub fn answers(dig: Frozen<Site>, question: Question) -> Answers {
  var starts = question.starts.map(id => Walker(dig, id)), sieve = Sieve()
  starts.retain(start => sieve.admit(start))
  Answers { flow: Flow(planner.plan_walk(question.walk), starts), cache: Cache(dig) }
}

pub fn Answers.next(edit self) -> Walker? { @flow.next(edit @cache) }

pub type Flow { starts: Deque<Walker>, stages: List<Stage> }

pub spec fn Flow.is_on(self, dig: Frozen<Site>) -> Bool {
  are_on(@starts.items(), dig) and every stage in @stages { stage.is_on(dig) }
}

// The starts have to be in different states.
pub fn Flow.new(walk: Walk, take starts: List<Walker>) -> Flow {
  claim every dig: Frozen<Site> {
    if are_on(old starts, dig) { result.is_on(dig) }
  }

  Flow { starts: Deque.of(starts), stages: walk.map(step => Stage { step }) }
}

// Sends another walker through a nested walk, once `next` has no more for the last one. Answers
// that were given before may be left out, which saves going over the same ground for every walker.
// But a step that chooses among walkers has to see all of this one's, so such a walk starts afresh.
pub fn Flow.send(edit self, take start: Walker) {
  proved require @is_on(start.route.site)
  claim @is_on(old start.route.site)

  is_choosy = @stages.any(stage => stage.step.is_choosy())
  for edit stage in @stages {
    if is_choosy { stage = Stage { step: stage.step } } else { stage.has_input_ended = false }
  }

  @starts.push_back(start)
}

// Whether the last stage has been given all the walkers that it will take.
pub fn Flow.has_last_input_ended(self) -> Bool {
  @stages.last() is some(last) and last.has_input_ended
}

// Does just enough work to find the next walker that finishes the walk.
pub fn Flow.next(edit self, edit cache: Cache) -> Walker? {
  proved require @is_on(cache.site)
  claim @is_on(cache.site), is_on(result, cache.site), identical(cache.site, old cache.site)

  // The stages from this index on are waiting for a walker.
  var waiting = @stages.size
  loop {
    output = if waiting == 0 {
      @starts.pop_front()
    } else {
      :output(polled) = @stages[waiting - 1].poll(edit cache) else {
        waiting -= 1
        continue
      }

      polled
    }

    if waiting == @stages.size { return output }
    @stages[waiting].feed(output, edit cache)
    waiting += 1
  }
}

// Finds all the walkers that `next` still has to give.
pub fn Flow.rest(edit self, edit cache: Cache) -> List<Walker> {
  proved require @is_on(cache.site)
  claim @is_on(cache.site), are_on(result, cache.site), identical(cache.site, old cache.site)

  var found = List<Walker>()
  while @next(edit cache) is some(answer) { found.push(answer) }
  found
}

// An output of none means that the stage has finished.
type Poll = output(Walker?) | needs_input

type Stage {
  step: Step,
  has_input_ended: Bool = false,
  passed: Sieve = Sieve(),
  ready: Batch = Batch.of([]),
  branches: List<Branch> = [],  // one for each walk of an `either`
  repetition: Repetition = Repetition(),
  descent: Descent = Descent(),
  entrants: List<Walker> = [],  // the walkers that a `best` holds until it has seen them all
}

spec fn Stage.is_on(self, dig: Frozen<Site>) -> Bool {
  @ready.is_on(dig)
    and are_on(@entrants, dig)
    and @repetition.is_on(dig)
    and @descent.is_on(dig)
    and every branch in @branches { branch.is_on(dig) }
}

// Takes the next walker from the stage before, or none if there are no more.
fn Stage.feed(edit self, take input: Walker?, edit cache: Cache) {
  proved require @is_on(cache.site), is_on(input, cache.site)
  claim @is_on(cache.site), identical(cache.site, old cache.site)
  claim identical(@passed, old @passed)

  arrival = input else {
    @has_input_ended = true
    if @step is :best(rule) {
      @ready = Batch.of(ranking.winners(replace(edit @entrants, []), rule.extreme, rule.detail))
    }

    return
  }

  match @step {
    :follow(ways) => @ready = links.follow(ways, arrival, edit cache)
    :dated_by(dates) => @descent.feed(dates.value, arrival)
    :either(walks) => {
      if @branches.is_empty() { @branches = walks.map(walk => Branch(walk)) }
      for edit branch in @branches { branch.send(arrival, cache) }
    }
    :repeat(rule) => @repetition.feed(rule, arrival)
    :act(:filter(condition)) => if filter.apply(condition, arrival, edit cache) is some(kept) {
      @ready = Batch.of([kept])
    }
    :act(:remember(name)) => @ready = Batch.of([arrival.remembering(name)])
    :act(:back(name)) => @ready = Batch.of([arrival.back_at(name)])
    :act(:forget(name)) => @ready = Batch.of([arrival.forgetting(name)])
    :best(_) => @entrants.push(arrival)
    :first(count) => {
      @ready = Batch.of([arrival])
      @has_input_ended = @passed.seen.size + 1 == count
    }
  }
}

// Walkers that meet in the same state go on as one, by the route of the first to arrive. That's
// what counts each find once, and keeps a site's many diamonds from multiplying the work.
fn Stage.poll(edit self, edit cache: Cache) -> Poll {
  proved require @is_on(cache.site)
  claim @is_on(cache.site), identical(cache.site, old cache.site)
  claim if result is :output(found) { is_on(found, cache.site) }
  claim every state in old @passed.seen { @passed.seen.has(state) }
  claim if result is :output(some(found)) {
    @passed.seen.has(found.state()) and not (old @passed.seen).has(found.state())
  }

  while @next_candidate(edit cache) is some(candidate) {
    if @passed.admit(candidate) { return :output(candidate) }
  }

  if @has_input_ended { :output(none) } else { :needs_input }
}

fn Stage.next_candidate(edit self, edit cache: Cache) -> Walker? {
  proved require @is_on(cache.site)
  claim @is_on(cache.site), is_on(result, cache.site), identical(cache.site, old cache.site)
  claim identical(@passed, old @passed)

  if @step is :repeat(rule) { return @repetition.next(rule, edit cache) }
  if @step is :dated_by(dates) { return @descent.next(dates.value) }

  for edit branch in @branches {
    if branch.next(edit cache) is some(found) { return found }
  }

  @ready.next()
}
