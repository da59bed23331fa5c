// Checks, before a walk runs, that a walker always remembers the places that it's asked for.
import ./script { Condition, MemoryName, Step, Walk }
import ./words { Mistake }

pub fn check_names(walk: Walk) { _ = after_walk(walk, Set(), is_recheck: false) }

// Takes the names that every walker remembers before the walk, and returns those after it.
fn after_walk(walk: Walk, known: Set<Text>, is_recheck: Bool) -> Set<Text> {
  // Named walks can be put inside each other more deeply than the parser lets any one be written.
  max_depth script.max_nesting

  var so_far = copy known
  for step in walk { so_far = after_step(step.value, so_far, is_recheck) }
  so_far
}

fn after_step(step: Step, take known: Set<Text>, is_recheck: Bool) -> Set<Text> {
  match step {
    :follow(_) | :dated_by(_) | :best(_, _) | :first(_) => {}
    :filter(condition) => check_condition(condition, known, is_recheck)
    :remember(name) => known.add(name.text)
    :back(name) => check_known(name, known)
    :forget(name) => {
      check_known(name, known)
      known.swap_remove(name.text)
    }
    :either(walks) => {
      var common = after_walk(walks[0].steps, known, is_recheck)
      for walk in walks[1..] { common.retain_all(after_walk(walk.steps, known, is_recheck)) }
      return common
    }
    :repeat(rule) => {
      after_round = after_walk(rule.body.steps, known, is_recheck)

      // A later round has to do without what the first one forgot. Whether it can doesn't depend on
      // the repeats around this one, so it isn't asked again when they are rechecked.
      if not is_recheck and not after_round.has_all(known) {
        _ = after_walk(rule.body.steps, after_round, is_recheck: true)
      }

      if rule.until is some(goal) { check_condition(goal, after_round, is_recheck) }
      return after_round
    }
  }

  known
}

fn check_condition(condition: Condition, known: Set<Text>, is_recheck: Bool) {
  max_depth script.max_nesting

  match condition {
    :meets(criterion) => if criterion.name() is some(name) { check_known(name, known) }
    :has(walk) => _ = after_walk(walk.steps, known, is_recheck)
    :negated(inner) => check_condition(inner, known, is_recheck)
    :all_of(parts) | :any_of(parts) => for part in parts {
      check_condition(part, known, is_recheck)
    }
  }
}

fn check_known(name: MemoryName, known: Set<Text>) {
  if not known.has(name.text) {
    message = "a walker can get here without remembering @{name.text}"
    fail Mistake { offset: name.offset, message }
  }
}
