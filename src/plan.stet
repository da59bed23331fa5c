// Rewrites a question so that the finds of a layer share the work that's done from there. A nested
// walk's work is only reused by a walker that starts it in the same place, which no two finds do.
// So a walk that begins by going to the layer is cut in two there. No answer or route changes.
import ./route
import ./script { Condition, Nested, Repeat, Step, Walk }

pub fn rewrite(walk: Walk) -> Walk { walk.flat_map(step => rewrite_step(step)) }

fn rewrite_step(step: Frozen<Step>) -> Walk {
  match step.value {
    :either(walks) => branch_out(walks.map(walk => rewrite_nested(walk)))
    :repeat(rule) => {
      until = rule.until.map(goal => rewrite_condition(goal))
      [Frozen.of(Step.repeat(Repeat { ..rule, body: rewrite_nested(rule.body), until }))]
    }
    :filter(condition) => [Frozen.of(Step.filter(rewrite_condition(condition)))]
    else => [step]
  }
}

fn rewrite_condition(condition: Condition) -> Condition {
  match condition {
    :has(walk) => :has(rewrite_has(rewrite_nested(walk)))
    :negated(inner) => :negated(rewrite_condition(inner))
    :all_of(parts) => :all_of(parts.map(part => rewrite_condition(part)))
    :any_of(parts) => :any_of(parts.map(part => rewrite_condition(part)))
    else => condition
  }
}

// `found_in | finds | newest` becomes `found_in | each(finds | newest)`. The walk then no longer
// chooses, so its offset is free for the part that does.
fn rewrite_nested(walk: Nested) -> Nested {
  steps = rewrite(walk.steps)
  size = way_to_layer(steps) else return Nested { ..walk, steps }
  rest = script.nest(share_choice(steps[size..], walk.offset), walk.offset)
  Nested { ..walk, steps: steps[..size] + alone(rest) }
}

// A walk's answers aren't kept if it mentions an @name, so a choice that's made before any does is
// put in brackets of its own, as in `each(finds | newest) | where year > @find.year`.
fn share_choice(steps: Walk, offset: Size?) -> Walk {
  first_name = steps.find_where(step => not step.names().is_empty()) else return steps
  choice = steps[..first_name].find_last_where(step => step.is_choosy()) else return steps
  alone(script.nest(steps[..=choice], offset)) + steps[choice + 1..]
}

// A `has` only needs its first answer, so each walker can look for one without the others, unless
// a later step chooses among them. So if only some branches go to the layer, each takes its own
// copy of the steps that follow.
fn rewrite_has(walk: Nested) -> Nested {
  at = first_move(walk.steps) else return walk
  rest = walk.steps[at + 1..]
  if walk.steps[at].value is :either(branches)
      and branches.any(branch => way_to_layer(branch.steps) is not none)
      and not script.is_choosy(rest) {
    longer = List.filled_by(
      branches.size,
      part => script.nest(share_verdict(alone(branches[part]) + rest, walk.offset, part), none),
    )
    return Nested { ..walk, steps: walk.steps[..at] + [Frozen.of(Step.either(longer))] }
  }

  Nested { ..walk, steps: share_verdict(walk.steps, walk.offset, 0) }
}

// Gives the steps after the way to the layer a verdict of their own.
fn share_verdict(steps: Walk, offset: Size?, part: Size) -> Walk {
  size = way_to_layer(steps) else return steps
  steps[..size] + [Frozen.of(Step.filter(:reaches(script.nest(steps[size..], offset), part)))]
}

// The steps for `each(walk)`, which needs no brackets unless it chooses.
fn alone(walk: Nested) -> Walk {
  if script.is_choosy(walk.steps) { [Frozen.of(Step.either([walk]))] } else { walk.steps }
}

// The steps for `either(walks)`. A `found_in` that they all begin with is taken first, where a walk
// around this one can see it.
fn branch_out(walks: [Nested]) -> Walk {
  if walks is [only] { return alone(only) }
  if not walks.all(walk => walk.steps is [first, ..] and is_found_in(first.value)) {
    return [Frozen.of(Step.either(walks))]
  }

  rests = walks.map(walk => Nested { ..walk, steps: walk.steps[1..] })
  [walks[0].steps[0], Frozen.of(Step.either(rests))]
}

// If a walk begins by going from a find to its layer, returns how many steps that takes. They pass
// on at most one walker that the later steps have a use for.
fn way_to_layer(steps: [Frozen<Step>]) -> Size? {
  at = try first_move(steps)
  step = steps[at].value
  is_way = is_found_in(step) or is_maybe_found_in(step) and fate_at_find(steps[at + 1..]) is :stops
  if is_way { at + 1 } else { none }
}

// The steps before this one pass on one walker for each that they're given, or none.
fn first_move(steps: [Frozen<Step>]) -> Size? {
  steps.find_where(step => step.value is not :filter(_) | :remember(_) | :back(_) | :forget(_))
}

fn is_found_in(step: Step) -> Bool { step is :follow(ways) and ways == [route.to_layer] }

fn is_maybe_found_in(step: Step) -> Bool {
  step is :either(walks)
    and walks.all(walk => walk.steps.is_empty() or walk.steps is [only] and is_found_in(only.value))
}

// The most that may become of a walker that's at a find. One that stops is never chosen among.
type Fate = stops | stays | anything

fn fate_at_find(steps: [Frozen<Step>]) -> Fate {
  for step in steps {
    fate: Fate = match step.value {
      :follow(ways) if not ways.has(route.to_layer) => :stops
      :dated_by(_) => :stops
      :filter(_) => :stays
      :repeat(rule) => fate_at_find(rule.body.steps)
      :either(walks) =>
        walks.map(walk => fate_at_find(walk.steps)).max_by(its => Int(its)) else :stops
      else => :anything
    }

    if fate is not :stays { return fate }
  }

  :stays
}
