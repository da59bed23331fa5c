// Plans a question so that the finds of a layer share the work that's done from there. A nested
// walk's work is only reused by a walker that starts it in the same place, which no two finds do.
// So a walk that begins by going to the layer is cut in two there. No answer or route changes.
import ./plan { Action, Condition, Nested, Numbering, Ranking, Repeat, Step, Walk }
import ./route
import ./script

type Planner {
  numbering: Numbering = Numbering(),
  // Each nested walk is only planned once, by its offset, so all the uses of a `let` share work.
  planned: Map<Size, Nested> = Map(),
}

pub fn plan_walk(written: script.Walk) -> Walk {
  var planner = Planner {}
  planner.walk(written)
}

fn Planner.nest(edit self, take steps: Walk) -> Nested { @numbering.nest(steps) }

fn Planner.walk(edit self, written: script.Walk) -> Walk {
  written.flat_map(step => @step(step.value))
}

fn Planner.step(edit self, written: script.Step) -> Walk {
  match written {
    :follow(ways) => [:follow(Frozen.of(ways))]
    :dated_by(dates) => [:dated_by(dates)]
    :either(walks) => @branch_out(walks.map(walk => @nested(walk, is_has: false)))
    :repeat(rule) => {
      body = @nested(rule.body, is_has: false)
      until = rule.until.map(goal => @condition(goal))
      [:repeat(Frozen.of(Repeat { body, max_rounds: rule.max_rounds, until }))]
    }
    :filter(condition) => [act(:filter(@condition(condition)))]
    :remember(name) => [act(:remember(name.text))]
    :back(name) => [act(:back(name.text))]
    :forget(name) => [act(:forget(name.text))]
    :best(extreme, detail) => [:best(Frozen.of(Ranking { extreme, detail }))]
    :first(count) => [:first(count)]
  }
}

fn act(take action: Action) -> Step { :act(Frozen.of(action)) }

fn either(take walks: List<Nested>) -> Step { :either(Frozen.of(walks)) }

fn Planner.condition(edit self, written: script.Condition) -> Condition {
  match written {
    :meets(criterion) => :meets(criterion)
    :has(walk) => :has(@nested(walk, is_has: true))
    :negated(inner) => :negated(@condition(inner))
    :all_of(parts) => :all_of(parts.map(part => @condition(part)))
    :any_of(parts) => :any_of(parts.map(part => @condition(part)))
  }
}

fn Planner.nested(edit self, written: script.Nested, is_has: Bool) -> Nested {
  if written.offset is some(offset) and @planned.get(offset) is some(known) { return known }

  steps = @share_answers(@walk(written.steps))
  walk = @nest(if is_has { @share_verdicts(steps) } else { steps })
  if written.offset is some(offset) { @planned[offset] = walk }
  walk
}

// `found_in | finds | newest` becomes `found_in | each(finds | newest)`.
fn Planner.share_answers(edit self, take steps: Walk) -> Walk {
  size = way_to_layer(steps) else return steps
  steps[..size] + alone(@nest(@share_choice(steps[size..])))
}

// A walk's answers aren't kept if it mentions an @name, so a choice that's made before any does is
// put in brackets of its own, as in `each(finds | newest) | where year > @find.year`.
fn Planner.share_choice(edit self, take steps: Walk) -> Walk {
  first_name = steps.find_where(step => not step.names().is_empty()) else return steps
  choice = steps[..first_name].find_last_where(step => step.is_choosy()) else return steps
  alone(@nest(steps[..=choice])) + steps[choice + 1..]
}

// A `has` only needs its first answer, so each walker can look for one without the others, unless
// a later step chooses among them. So if only some branches go to the layer, each takes its own
// copy of the steps that follow.
fn Planner.share_verdicts(edit self, take steps: Walk) -> Walk {
  at = first_move(steps) else return steps
  rest = steps[at + 1..]
  if steps[at] is :either(branches)
      and branches.any(branch => way_to_layer(branch.steps) is not none)
      and not plan.is_choosy(rest) {
    longer = branches.map(branch => @nest(@share_verdict(alone(branch) + rest)))
    return steps[..at] + [either(longer)]
  }

  @share_verdict(steps)
}

// Gives the steps after the way to the layer a verdict of their own.
fn Planner.share_verdict(edit self, take steps: Walk) -> Walk {
  size = way_to_layer(steps) else return steps
  steps[..size] + [act(:filter(:reaches(@nest(steps[size..]))))]
}

// The steps for `each(walk)`, which needs no brackets unless it chooses.
fn alone(walk: Nested) -> Walk {
  if plan.is_choosy(walk.steps) { [either([walk])] } else { walk.steps }
}

// The steps for `either(walks)`. A `found_in` that they all begin with is taken first, where a walk
// around this one can see it.
fn Planner.branch_out(edit self, take walks: List<Nested>) -> Walk {
  if walks is [only] { return alone(only) }
  if not walks.all(walk => walk.steps is [first, ..] and is_found_in(first)) {
    return [either(walks)]
  }

  [walks[0].steps[0], either(walks.map(walk => @nest(walk.steps[1..])))]
}

// If a walk begins by going from a find to its layer, returns how many steps that takes. They pass
// on at most one walker that the later steps have a use for.
fn way_to_layer(steps: [Step]) -> Size? {
  at = try first_move(steps)
  step = steps[at]
  is_way = is_found_in(step) or is_maybe_found_in(step) and fate_at_find(steps[at + 1..]) is :stops
  if is_way { at + 1 } else { none }
}

// The steps before this one pass on one walker for each that they're given, or none.
fn first_move(steps: [Step]) -> Size? { steps.find_where(step => step is not :act(_)) }

fn is_found_in(step: Step) -> Bool { step is :follow(ways) and ways.value == [route.to_layer] }

fn is_maybe_found_in(step: Step) -> Bool {
  step is :either(walks)
    and walks.all(walk => walk.steps.is_empty() or walk.steps is [only] and is_found_in(only))
}

// The most that may become of a walker that's at a find. One that stops is never chosen among.
type Fate = stops | stays | anything

fn fate_at_find(steps: [Step]) -> Fate {
  for step in steps {
    fate: Fate = match step {
      :follow(ways) if not ways.has(route.to_layer) => :stops
      :dated_by(_) => :stops
      :act(:filter(_)) => :stays
      :repeat(rule) => fate_at_find(rule.body.steps)
      :either(walks) =>
        walks.map(walk => fate_at_find(walk.steps)).max_by(its => Int(its)) else :stops
      else => :anything
    }

    if fate is not :stays { return fate }
  }

  :stays
}
