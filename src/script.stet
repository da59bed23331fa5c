// The language's syntax tree.
import ./route { Way }
import ./site { Id }

// A walker sets out from each start, and those that finish the walk are the answers.
pub data Question { starts: List<Id>, walk: Walk }

// Steps are shared, since a nested walk is set up again for each walker that reaches it.
pub type Walk = List<Frozen<Step>>

pub type Count = Int where it >= 1

pub type Step = follow(List<Way>) | first(Count)
