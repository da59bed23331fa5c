// The language's syntax tree.
import ./route { Way }
import ./site { Id }

// A walker sets out from each start, and those that finish the walk are the answers.
pub data Question { starts: List<Id>, walk: Walk }

// Steps are shared, since a nested walk is set up again for each walker that reaches it.
pub type Walk = List<Frozen<Step>>

// Nested walks are read and run by recursion, so this keeps them well within the stack.
pub const max_nesting = 200

pub type Count = Int where it >= 1

pub type Step =
  | follow(List<Way>)
  | either(List<Walk>)  // Each walker takes every one of the walks, apart from other walkers.
  | repeat(Repeat)
  | first(Count)

// Takes a walk once or more, and passes on the walkers that finish each round.
pub data Repeat { body: Walk, max_rounds: Count? = none }
