// A walk as it's run. The planner makes one from a question's syntax tree.
import ./dating { Dates }
import ./route { Way }
import ./script { Count, Criterion, Extreme }

pub type Walk = List<Step>

// What a step holds is frozen, since a nested walk is set up again for each walker that reaches it.
pub type Step =
  | follow(Frozen<List<Way>>)
  | dated_by(Frozen<Dates>)
  | either(Frozen<List<Nested>>)
  | repeat(Frozen<Repeat>)
  | act(Frozen<Action>)
  | best(Frozen<Ranking>)
  | first(Count)

pub data Repeat { body: Nested, max_rounds: Count?, until: Condition? }

// A step that passes on one walker for each that it's given, or none.
pub type Action = filter(Condition) | remember(Text) | back(Text) | forget(Text)

pub data Ranking { extreme: Extreme, detail: Text }

pub type Condition =
  | meets(Criterion)
  | has(Nested)
  | reaches(Nested)  // ends a `has`, so it leaves the walker at the answer, for that to bring back
  | negated(Condition)
  | all_of(List<Condition>)
  | any_of(List<Condition>)

pub type WalkId = Size

// A walk inside another. The work that's done in it is kept under its id. Only `Numbering.nest` can
// make one, and its steps can't be changed, so two walks of a plan with the same id are the same.
pub type Nested {
  pub readonly id: WalkId,
  pub readonly steps: Walk,
  pub readonly names: Set<Text>,  // all the @names in it, at any depth
}

pub type Numbering { next_id: WalkId }

pub fn Numbering.new() -> Numbering { Numbering { next_id: 0 } }

pub fn Numbering.nest(edit self, take steps: Walk) -> Nested {
  claim old @next_id <= result.id < @next_id

  id = @next_id
  @next_id += 1
  names = Set.of(steps.flat_map(step => step.names()))
  Nested { id, steps, names }
}

// Whether it chooses among walkers, so that what becomes of one depends on the others.
pub fn Step.is_choosy(self) -> Bool { self is :first(_) | :best(_) }

pub fn is_choosy(steps: [Step]) -> Bool { steps.any(step => step.is_choosy()) }

// All the @names in it, at any depth.
pub fn Step.names(self) -> List<Text> {
  match self {
    :follow(_) | :dated_by(_) | :best(_) | :first(_) => []
    :either(walks) => walks.flat_map(walk => walk.names.keys())
    :repeat(rule) => rule.body.names.keys() + (rule.until?.names() else [])
    :act(:filter(condition)) => condition.names()
    :act(:remember(name) | :back(name) | :forget(name)) => [name]
  }
}

fn Condition.names(self) -> List<Text> {
  match self {
    :meets(criterion) => if criterion.name() is some(name) { [name.text] } else { [] }
    :has(walk) | :reaches(walk) => walk.names.keys()
    :negated(inner) => inner.names()
    :all_of(parts) | :any_of(parts) => parts.flat_map(part => part.names())
  }
}
