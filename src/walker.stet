// Walkers, and what makes two of them the same.
import ./memory { Memory }
import ./route { Detour, Route, Way }
import ./site { Hop, Id, Place, Site }

pub type Walker { pub readonly route: Route, pub readonly memory: Frozen<Memory> }

pub fn Walker.new(dig: Frozen<Site>, start: Id) -> Walker {
  Walker { route: Route(dig, start), memory: Frozen.of(Memory()) }
}

pub spec fn is_on(walker: Walker?, dig: Frozen<Site>) -> Bool {
  if walker is some(present) { present.route.is_on(dig) }
}

pub spec fn are_on(walkers: [Walker], dig: Frozen<Site>) -> Bool {
  every walker in walkers { walker.route.is_on(dig) }
}

pub fn Walker.follow(self, ways: [Way]) -> List<Walker> {
  claim every next in result {
    next.route.is_step_from(@route, ways) and next.memory == @memory
  }

  claim every hop: Hop {
    if @route.can_take(hop, ways) {
      any next in result { @route.site.are_together(next.route.end(), hop.end()) }
    }
  }

  @route.follow(ways).map(longer => Walker { route: longer, memory: @memory })
}

pub fn Walker.remembering(self, name: Str) -> Walker {
  Walker { route: @route, memory: Frozen.of(@memory.with_note(name, @route.place())) }
}

pub fn Walker.forgetting(self, name: Str) -> Walker {
  Walker { route: @route, memory: Frozen.of(@memory.without(name)) }
}

pub fn Walker.with_memory(take self, memory: Frozen<Memory>) -> Walker { Walker { ..self, memory } }

pub fn Walker.recall(self, name: Str) -> Place {
  @memory.recall(name) else panic("the scope check refuses a name that may not be remembered")
}

pub fn Walker.back_at(self, name: Str) -> Walker {
  returned = @route.back_to(@recall(name)) else panic("a remembered place is on the route")
  Walker { route: returned, memory: @memory }
}

// Adds the route of a scout that set out from here, and the way back, as evidence for the answer.
pub fn Walker.with_evidence(self, scout: Walker) -> Walker {
  returned =
    scout.route.back_to(@route.place()) else panic("a scout's route continues its sender's")
  Walker { route: returned, memory: @memory }
}

// Returns none if the detour doesn't fit this walker's route.
pub fn Walker.with_detour(self, detour: Detour) -> Walker? {
  proved require @route.is_on(detour.site)

  Walker { route: try @route.with_detour(detour), memory: @memory }
}

// All that decides where a walker can go next. Its route is left out, so a site has only so many
// states, even if it has a loop.
pub data State { place: Place, memory: Frozen<Memory> }

pub fn Walker.state(self) -> State {
  claim never panics
  claim result.place == @route.site.place_of(@route.end()), result.memory == @memory

  State { place: @route.place(), memory: @memory }
}

// Neither the way that a walker came, nor which layer of a place it stands in, tells it apart.
pub proof fn only_place_and_memory_matter(a: State, b: State) {
  claim (a == b) == (a.place == b.place and a.memory == b.memory)
}

// Lets through only the first walker in each state.
pub type Sieve { pub readonly seen: Set<State> }

pub fn Sieve.new() -> Sieve { Sieve { seen: Set() } }

pub fn Sieve.admit(edit self, candidate: Walker) -> Bool {
  claim result == not (old @seen).has(candidate.state())
  claim every state: State {
    @seen.has(state) == ((old @seen).has(state) or state == candidate.state())
  }

  @seen.add(candidate.state())
}
