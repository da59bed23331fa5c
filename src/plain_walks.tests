// Gives the answers and routes that walkers would find if none shared another's work. The model
// checks which answers there are, and this checks that no saving of time changes a route.
import ./cache { Cache }
import ./filter
import ./flow
import ./planner
import ./script { Condition, Repeat, Step, Walk }
import ./walker { Sieve, Walker }

pub fn walk(steps: Walk, starts: [Walker]) -> List<Walker> {
  var walkers = first_in_each_state(starts)
  for step in steps { walkers = first_in_each_state(take_step(step, walkers)) }
  walkers
}

fn first_in_each_state(walkers: [Walker]) -> List<Walker> {
  var sieve = Sieve()
  walkers.filter(candidate => sieve.admit(candidate))
}

fn take_step(step: Frozen<Step>, walkers: [Walker]) -> List<Walker> {
  match step.value {
    :follow(ways) => walkers.flat_map(one => one.follow(ways))
    :either(walks) => walkers.flat_map(one => walks.flat_map(branch => walk(branch.steps, [one])))
    :repeat(rule) => walkers.flat_map(one => repeat(rule, one))
    :filter(condition) => walkers.filter_map(one => meet(condition, one))
    else => take_simple_step(step, walkers)
  }
}

// The program's own code will do for a step that has no walk in it.
fn take_simple_step(step: Frozen<Step>, walkers: [Walker]) -> List<Walker> {
  first = walkers.first() else return []
  var cache = Cache(first.route.site)
  flow.gather(planner.plan_walk([step]), walkers, edit cache)
}

fn repeat(rule: Repeat, start: Walker) -> List<Walker> {
  var going: List<Walker> = [start], found = List<Walker>(), visited = Sieve(), rounds = 0
  _ = visited.admit(start)
  while not going.is_empty() and rule.max_rounds != rounds {
    finishers = going.flat_map(one => walk(rule.body.steps, [one]))
    going = []
    for finisher in finishers {
      if rule.until is some(goal) and meet(goal, finisher) is some(arrived) {
        found.push(arrived)
        continue
      }

      if rule.until is none { found.push(finisher) }
      if visited.admit(finisher) { going.push(finisher) }
    }

    rounds += 1
  }

  found
}

fn meet(condition: Condition, candidate: Walker) -> Walker? {
  match condition {
    :has(nested) => candidate.with_evidence(try walk(nested.steps, [candidate]).first())
    :negated(inner) => if meet(inner, candidate) is none { candidate } else { none }
    :any_of(parts) => parts.filter_map(part => meet(part, candidate)).first()
    :all_of(parts) => {
      var survivor = copy candidate
      for part in parts { survivor = try meet(part, survivor) }
      survivor
    }
    :meets(criterion) => if filter.meets(criterion, candidate) { candidate } else { none }
  }
}
