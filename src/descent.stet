// Runs `dated_by`. It searches breadth first, as `below` does, but only through places that have
// the walker's own date, since any way down to a find that gives that date is made of those.
import ./dating { Dates }
import ./route { Way }
import ./site { Site }
import ./walker { Sieve, Walker, are_on, is_on }

const down_or_to_finds: List<Way> = route.downward + [route.to_finds]

pub type Descent {
  // This is kept from one walker to the next, since all the finds beneath it have been passed on.
  reached: Sieve = Sieve(),
  waiting: Deque<Walker> = Deque(),
  at_finds: Heap<Walker> = Heap(),
  next_rank: Size = 0,  // No find that's still to be passed on ranks before this.
}

pub fn Descent.new() -> Descent { Descent {} }

pub spec fn Descent.is_on(self, dig: Frozen<Site>) -> Bool {
  are_on(@waiting.items(), dig) and are_on(@at_finds.items(), dig)
}

// Takes another walker, once `next` has no more for the last one.
pub fn Descent.feed(edit self, dates: Dates, take arrival: Walker) {
  proved require @is_on(arrival.route.site)
  claim @is_on(old arrival.route.site)

  if not is_at_find(arrival)
      and dates.rank(arrival.route.end()) is some(rank)
      and @reached.admit(arrival) {
    @next_rank = rank
    @waiting.push_back(arrival)
  }
}

// Searches only until it's sure which find comes next in the records.
pub fn Descent.next(edit self, dates: Dates) -> Walker? {
  claim every dig: Frozen<Site> {
    if (old self).is_on(dig) { @is_on(dig) and is_on(result, dig) }
  }

  while not @has_next_find(dates) and @waiting.pop_front() is some(upper) {
    invariant every dig: Frozen<Site> {
      if (old self).is_on(dig) { @is_on(dig) }
    }

    for lower in upper.follow(down_or_to_finds) {
      if dates.of(lower.route.end())?.year != dates.of(upper.route.end())?.year { continue }
      if not @reached.admit(lower) { continue }
      if is_at_find(lower) {
        @at_finds.push(lower, is_recorded_first)
      } else {
        @waiting.push_back(lower)
      }
    }
  }

  found = try @at_finds.pop(is_recorded_first)
  @next_rank = 1 + (dates.rank(found.route.end()) else panic("only dated finds are reached"))
  found
}

fn Descent.has_next_find(self, dates: Dates) -> Bool {
  @at_finds.peek() is some(first) and dates.rank(first.route.end()) == @next_rank
}

fn is_at_find(candidate: Walker) -> Bool {
  candidate.route.site.items[candidate.route.end()].sort is :find
}

fn is_recorded_first(a: Walker, b: Walker) -> Bool { a.route.end() < b.route.end() }
