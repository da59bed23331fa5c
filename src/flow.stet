// Runs a walk lazily. Each step is a stage, which only asks the one before it for a walker when it
// has nothing more to pass on.
import ./cache { Cache }
import ./plan { Step, Walk }
import ./planner
import ./script { Question }
import ./site { Site }
import ./task { Task }
import ./walker { Sieve, Walker, are_on, is_on }

// The answers to a question, each of which is only worked out when it's asked for.
pub type Answers { flow: Flow, cache: Cache }
  // No walker leaves the site that was asked about, so one's evidence can serve for another.
  claim @flow.is_on(@cache.site)

pub fn answers(dig: Frozen<Site>, question: Question) -> Answers {
  var starts = question.starts.map(id => Walker(dig, id)), sieve = Sieve()
  starts.retain(start => sieve.admit(start))
  Answers { flow: Flow(planner.plan_walk(question.walk), starts), cache: Cache(dig) }
}

pub fn Answers.next(edit self) -> Walker? { @flow.next(edit @cache) }

pub type Flow { starts: Deque<Walker>, stages: List<Stage> }

pub spec fn Flow.is_on(self, dig: Frozen<Site>) -> Bool {
  are_on(@starts.items(), dig) and every stage in @stages { stage.is_on(dig) }
}

// The starts have to be in different states.
pub fn Flow.new(walk: Walk, take starts: List<Walker>) -> Flow {
  claim every dig: Frozen<Site> {
    if are_on(old starts, dig) { result.is_on(dig) }
  }

  Flow { starts: Deque.of(starts), stages: walk.map(step => Stage(step)) }
}

// Sends another walker through a nested walk, once `next` has no more for the last one. Answers
// that were given before may be left out, which saves going over the same ground for every walker.
// But a step that chooses among walkers has to see all of this one's, so such a walk starts afresh.
pub fn Flow.send(edit self, take start: Walker) {
  proved require @is_on(start.route.site)
  claim @is_on(old start.route.site)

  is_choosy = @stages.any(stage => stage.step.is_choosy())
  for edit stage in @stages {
    if is_choosy { stage = Stage(stage.step) } else { stage.has_input_ended = false }
  }

  @starts.push_back(start)
}

// Whether the last stage has been given all the walkers that it will take.
pub fn Flow.has_last_input_ended(self) -> Bool {
  @stages.last() is some(last) and last.has_input_ended
}

// Does just enough work to find the next walker that finishes the walk.
pub fn Flow.next(edit self, edit cache: Cache) -> Walker? {
  proved require @is_on(cache.site)
  claim @is_on(cache.site), is_on(result, cache.site), identical(cache.site, old cache.site)

  // The stages from this index on are waiting for a walker.
  var waiting = @stages.size
  loop {
    output = if waiting == 0 {
      @starts.pop_front()
    } else {
      :output(polled) = @stages[waiting - 1].poll(edit cache) else {
        waiting -= 1
        continue
      }

      polled
    }

    if waiting == @stages.size { return output }
    @stages[waiting].feed(output, edit cache)
    waiting += 1
  }
}

// Finds all the walkers that `next` still has to give.
pub fn Flow.rest(edit self, edit cache: Cache) -> List<Walker> {
  proved require @is_on(cache.site)
  claim @is_on(cache.site), are_on(result, cache.site), identical(cache.site, old cache.site)

  var found = List<Walker>()
  while @next(edit cache) is some(answer) { found.push(answer) }
  found
}

// An output of none means that the stage has finished.
type Poll = output(Walker?) | needs_input

type Stage { step: Step, task: Task, has_input_ended: Bool = false, passed: Sieve = Sieve() }

fn Stage.new(step: Step) -> Stage {
  claim every dig: Frozen<Site> { result.is_on(dig) }

  Stage { step, task: Task.for_step(step) }
}

spec fn Stage.is_on(self, dig: Frozen<Site>) -> Bool { @task.is_on(dig) }

// Takes the next walker from the stage before, or none if there are no more.
fn Stage.feed(edit self, take input: Walker?, edit cache: Cache) {
  proved require @is_on(cache.site), is_on(input, cache.site)
  claim @is_on(cache.site), identical(cache.site, old cache.site)
  claim identical(@passed, old @passed)

  if take input is some(arrival) {
    @task.feed(arrival, edit cache)
    @has_input_ended = @task.is_full()
  } else {
    @task.end_input()
    @has_input_ended = true
  }
}

// Walkers that meet in the same state go on as one, by the route of the first to arrive. That's
// what counts each find once, and keeps a site's many diamonds from multiplying the work.
fn Stage.poll(edit self, edit cache: Cache) -> Poll {
  proved require @is_on(cache.site)
  claim @is_on(cache.site), identical(cache.site, old cache.site)
  claim if result is :output(found) { is_on(found, cache.site) }
  claim every state in old @passed.seen { @passed.seen.has(state) }
  claim if result is :output(some(found)) {
    @passed.seen.has(found.state()) and not (old @passed.seen).has(found.state())
  }

  while @task.next(edit cache) is some(candidate) {
    if @passed.admit(candidate) { return :output(candidate) }
  }

  if @has_input_ended { :output(none) } else { :needs_input }
}
