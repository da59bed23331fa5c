// The copies of a `repeat`'s body that walkers take their rounds in. A copy leaves out the answers
// that it has given before, which saves going over the same ground for every walker. But a walker
// in an earlier round has more rounds to spare, and may need those answers, so it takes another
// copy.
import ./branch { Branch }
import ./cache { Cache }
import ./plan { Nested }
import ./site { Site }
import ./walker { Walker, is_on }

// Each copy may hold the whole site, so only those for the first few rounds are kept.
const max_bodies = 16

// A copy of the body, which will do for a walker in this round or any later one.
type Body { branch: Branch, earliest_round: Size }

pub type Bodies {
  copies: List<Body> = [],  // in the order of their earliest rounds
  current: Size = 0,        // the position of the one that the last walker was sent into
}

pub fn Bodies.new() -> Bodies { Bodies {} }

pub spec fn Bodies.is_on(self, dig: Frozen<Site>) -> Bool {
  every body in @copies { body.branch.is_on(dig) }
}

// Sends a walker on a round, once `next` has no more for the last one.
pub fn Bodies.send(edit self, walk: Nested, round: Size, take start: Walker, cache: Cache) {
  proved require @is_on(cache.site), is_on(start, cache.site)
  claim @is_on(cache.site)

  if @copies.find_last_where(body => body.earliest_round <= round) is some(at) {
    @copies[at].earliest_round = round
    @current = at
  } else {
    @copies.insert(0, Body { branch: Branch(walk), earliest_round: round })
    @copies.truncate(max_bodies)
    @current = 0
  }

  @copies[@current].branch.send(start, cache)
}

// Returns the next walker to finish the round that was last begun.
pub fn Bodies.next(edit self, edit cache: Cache) -> Walker? {
  proved require @is_on(cache.site)
  claim @is_on(cache.site), is_on(result, cache.site), identical(cache.site, old cache.site)

  edit body = @copies.get(@current) else return none
  body.branch.next(edit cache)
}

// Call this when no walker, in any round, has a use for the answers that were given before.
pub fn Bodies.open_to_every_round(edit self) {
  claim every dig: Frozen<Site> {
    if (old self).is_on(dig) { @is_on(dig) }
  }

  for edit body in @copies { body.earliest_round = 0 }
}
