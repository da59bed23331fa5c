// What each kind of step does with the walkers that it's given.
import ./batch { Batch }
import ./branch { Branch }
import ./cache { Cache }
import ./dating { Dates }
import ./descent { Descent }
import ./filter
import ./links
import ./plan { Action, Nested, Ranking, Repeat, Step }
import ./ranking
import ./repetition { Repetition }
import ./route { Way }
import ./site { Site }
import ./walker { Walker, are_on, is_on }

// A step, and the walkers that are part of the way through it.
pub type Task =
  | follow(Frozen<List<Way>>, onward: Batch)
  | dated_by(Frozen<Dates>, Descent)
  | either(Frozen<List<Nested>>, branches: List<Branch>)  // These are made for the first walker.
  | repeat(Frozen<Repeat>, Repetition)
  | act(Frozen<Action>, ready: Walker?)
  | best(Frozen<Ranking>, entrants: List<Walker>, winners: Deque<Walker>)
  | first(places_left: Int, ready: Walker?)

pub spec fn Task.is_on(self, dig: Frozen<Site>) -> Bool {
  match self {
    :follow(_, onward) => onward.is_on(dig)
    :dated_by(_, descent) => descent.is_on(dig)
    :either(_, branches) => every branch in branches { branch.is_on(dig) }
    :repeat(_, repetition) => repetition.is_on(dig)
    :act(_, ready) | :first(_, ready) => is_on(ready, dig)
    :best(_, entrants, winners) => are_on(entrants, dig) and are_on(winners.items(), dig)
  }
}

pub fn Task.for_step(step: Step) -> Task {
  claim every dig: Frozen<Site> { result.is_on(dig) }

  match step {
    :follow(ways) => :follow(ways, Batch.of([]))
    :dated_by(dates) => :dated_by(dates, Descent())
    :either(walks) => :either(walks, [])
    :repeat(rule) => :repeat(rule, Repetition())
    :act(action) => :act(action, none)
    :best(rule) => :best(rule, [], Deque())
    :first(count) => :first(count, none)
  }
}

// Takes another walker, once `next` has no more for the last one.
pub fn Task.feed(edit self, take arrival: Walker, edit cache: Cache) {
  proved require @is_on(cache.site), is_on(arrival, cache.site)
  claim @is_on(cache.site), identical(cache.site, old cache.site)

  match edit self {
    :follow(ways, onward) => onward = links.follow(ways, arrival, edit cache)
    :dated_by(dates, descent) => descent.feed(dates.value, arrival)
    :either(walks, branches) => {
      if branches.is_empty() { branches = walks.map(walk => Branch(walk)) }
      for edit branch in branches { branch.send(arrival, cache) }
    }
    :repeat(rule, repetition) => repetition.feed(rule.value, arrival)
    :act(action, ready) => ready = act(action.value, arrival, edit cache)
    :best(_, entrants, _) => entrants.push(arrival)
    :first(places_left, ready) => {
      places_left -= 1
      ready = arrival
    }
  }
}

fn act(action: Action, arrival: Walker, edit cache: Cache) -> Walker? {
  proved require is_on(arrival, cache.site)
  claim is_on(result, cache.site), identical(cache.site, old cache.site)

  match action {
    :filter(condition) => filter.apply(condition, arrival, edit cache)
    :remember(name) => arrival.remembering(name)
    :back(name) => arrival.back_at(name)
    :forget(name) => arrival.forgetting(name)
  }
}

// Whether it has no use for any more walkers.
pub fn Task.is_full(self) -> Bool { self is :first(0, _) }

// A ranking holds its walkers until it has seen them all.
pub fn Task.end_input(edit self) {
  claim every dig: Frozen<Site> {
    if (old self).is_on(dig) { @is_on(dig) }
  }

  if edit self is :best(rule, entrants, winners) {
    winners = Deque.of(ranking.winners(replace(edit entrants, []), rule.extreme, rule.detail))
  }
}

// Returns the next walker to finish the step, or none if that takes more input.
pub fn Task.next(edit self, edit cache: Cache) -> Walker? {
  proved require @is_on(cache.site)
  claim @is_on(cache.site), is_on(result, cache.site), identical(cache.site, old cache.site)

  match edit self {
    :follow(_, onward) => onward.next()
    :dated_by(dates, descent) => descent.next(dates.value)
    :either(_, branches) => {
      for edit branch in branches {
        if branch.next(edit cache) is some(found) { return found }
      }

      none
    }
    :repeat(rule, repetition) => repetition.next(rule.value, edit cache)
    :act(_, ready) | :first(_, ready) => ready.take()
    :best(_, _, winners) => winners.pop_front()
  }
}
