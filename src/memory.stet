// The places that a walker remembers, by name.
import ./site { Place }

pub data Mark { name: Text, place: Place }

// The marks are sorted by name, so that the order in which they were made doesn't tell two
// memories apart.
pub type Memory { pub readonly marks: List<Mark> }

pub fn Memory.new() -> Memory { Memory { marks: [] } }

pub fn Memory.recall(self, name: Str) -> Place? {
  @marks.first_where(mark => mark.name == name)?.place
}

pub fn Memory.without(self, name: Str) -> Memory {
  Memory { marks: @marks.filter(mark => mark.name != name) }
}

pub fn Memory.with_mark(self, name: Str, place: Place) -> Memory {
  var marks = @without(name).marks
  marks.insert(marks.partition_point(mark => mark.name < name), Mark { name, place })
  Memory { marks }
}
