// The language's syntax tree.
import ./dating { Dates }
import ./route { Way }
import ./site { Id }
import ./value { Value }

// A walker sets out from each start, and those that finish the walk are the answers.
pub data Question { starts: List<Id>, walk: Walk, title: Text? }

// Steps are shared, since a nested walk is set up again for each walker that reaches it.
pub type Walk = List<Frozen<Step>>

// A walk in brackets, or one that a step such as `below` implies.
pub data Nested {
  steps: Walk,
  offset: Size? = none,      // Where it's written in the script tells it from the others.
  names: Set<Text> = Set(),  // all the @names in it, at any depth
}

pub fn nest(take steps: Walk, offset: Size?) -> Nested {
  names = Set.of(steps.flat_map(step => step.names()))
  Nested { steps, offset, names }
}

// Nested walks are read and run by recursion, so this keeps them well within the stack.
pub const max_nesting = 200

pub type Count = Int where it >= 1

// A name such as @wall, without its @, and where it is in the script.
pub data MemoryName { text: Text, offset: Size }

pub type Step =
  | follow(List<Way>)
  | dated_by(Frozen<Dates>)
  | either(List<Nested>)  // Each walker takes every one of the walks, apart from other walkers.
  | repeat(Repeat)
  | filter(Condition)
  | remember(MemoryName)
  | back(MemoryName)
  | forget(MemoryName)
  | best(Extreme, detail: Text)
  | first(Count)

// Whether it chooses among walkers, so that what becomes of one depends on the others.
pub fn Step.is_choosy(self) -> Bool { self is :first(_) | :best(_, _) }

pub fn is_choosy(steps: [Frozen<Step>]) -> Bool { steps.any(step => step.is_choosy()) }

// All the @names in it, at any depth.
pub fn Step.names(self) -> List<Text> {
  match self {
    :follow(_) | :dated_by(_) | :best(_, _) | :first(_) => []
    :remember(name) | :back(name) | :forget(name) => [name.text]
    :either(walks) => walks.flat_map(walk => walk.names.keys())
    :repeat(rule) => rule.body.names.keys() + (rule.until?.names() else [])
    :filter(condition) => condition.names()
  }
}

pub type Extreme = highest | lowest

// Takes a walk once or more, and passes on the walkers that finish each round. With `until`, it
// passes on only those that meet the condition, and they go no further.
pub data Repeat { body: Nested, max_rounds: Count? = none, until: Condition? = none }

pub type Condition =
  | meets(Criterion)
  | has(Nested)
  | reaches(Nested, part: Size)  // a numbered part that ends a `has`, and leaves it to go back
  | negated(Condition)
  | all_of(List<Condition>)
  | any_of(List<Condition>)

fn Condition.names(self) -> List<Text> {
  match self {
    :meets(criterion) => if criterion.name() is some(name) { [name.text] } else { [] }
    :has(walk) | :reaches(walk, _) => walk.names.keys()
    :negated(inner) => inner.names()
    :all_of(parts) | :any_of(parts) => parts.flat_map(part => part.names())
  }
}

// A condition with no walk or other condition inside it.
pub type Criterion =
  | at(Id)
  | at_remembered(MemoryName)
  | has_detail(Text)
  | compare(detail: Text, Comparison, Operand)

// The @name that it needs, if any.
pub fn Criterion.name(self) -> read MemoryName? {
  match self {
    :at(_) | :has_detail(_) | :compare(_, _, :value(_)) => none
    :at_remembered(name) | :compare(_, _, :remembered(name, _)) => name
  }
}

pub type Operand = value(Value) | remembered(MemoryName, detail: Text)

// The parser tries these in order, so `<=` has to come before `<`.
pub table Comparison | symbol: Str {
  equal              | "="
  at_most            | "<="
  less               | "<"
  at_least           | ">="
  greater            | ">"
}
