// The language's syntax tree.
import ./dating { Dates }
import ./route { Way }
import ./site { Id }
import ./value { Value }

// A walker sets out from each start, and those that finish the walk are the answers.
pub data Question { starts: List<Id>, walk: Walk, title: Text? }

// Steps are shared, since a named walk stands for its steps wherever it's used.
pub type Walk = List<Frozen<Step>>

// A walk in brackets, with where it's written, or one that a step such as `below` implies.
pub data Nested { steps: Walk, offset: Size? = none }

// Nested walks are read and run by recursion, so this keeps them well within the stack.
pub const max_nesting = 200

pub type Count = Int where it >= 1

// A name such as @wall, without its @, and where it is in the script.
pub data MemoryName { text: Text, offset: Size }

pub type Step =
  | follow(List<Way>)
  | dated_by(Frozen<Dates>)
  | either(List<Nested>)  // Each walker takes every one of the walks, apart from other walkers.
  | repeat(Repeat)
  | filter(Condition)
  | remember(MemoryName)
  | back(MemoryName)
  | forget(MemoryName)
  | best(Extreme, detail: Text)
  | first(Count)

pub type Extreme = highest | lowest

// Takes a walk once or more, and passes on the walkers that finish each round. With `until`, it
// passes on only those that meet the condition, and they go no further.
pub data Repeat { body: Nested, max_rounds: Count? = none, until: Condition? = none }

pub type Condition =
  | meets(Criterion)
  | has(Nested)
  | negated(Condition)
  | all_of(List<Condition>)
  | any_of(List<Condition>)

// A condition with no walk or other condition inside it.
pub type Criterion =
  | at(Id)
  | at_remembered(MemoryName)
  | has_detail(Text)
  | compare(detail: Text, Comparison, Operand)

// The @name that it needs, if any.
pub fn Criterion.name(self) -> read MemoryName? {
  match self {
    :at(_) | :has_detail(_) | :compare(_, _, :value(_)) => none
    :at_remembered(name) | :compare(_, _, :remembered(name, _)) => name
  }
}

pub type Operand = value(Value) | remembered(MemoryName, detail: Text)

// The parser tries these in order, so `<=` has to come before `<`.
pub table Comparison | symbol: Str {
  equal              | "="
  at_most            | "<="
  less               | "<"
  at_least           | ">="
  greater            | ">"
}
