// The places that a walker remembers, by name.
import ./site { Place }

pub data Mark { name: Text, place: Place }

// The marks are sorted by name, so that the order in which they were made doesn't tell two
// memories apart.
pub type Memory { pub readonly marks: List<Mark> }
  claim every at, later in @marks {
    every earlier in @marks[..at] { earlier.name < later.name }
  }

pub fn Memory.new() -> Memory { Memory { marks: [] } }

pub fn Memory.recall(self, name: Str) -> Place? {
  claim every mark in @marks {
    if mark.name == name { result == mark.place }
  }

  claim (result is none) == every mark in @marks { mark.name != name }

  @marks.first_where(mark => mark.name == name)?.place
}

pub fn Memory.without(self, name: Str) -> Memory {
  claim every mark: Mark {
    result.marks.has(mark) == (mark.name != name and @marks.has(mark))
  }

  Memory { marks: @marks.filter(mark => mark.name != name) }
}

pub fn Memory.only(self, names: Set<Text>) -> Memory {
  claim every mark: Mark {
    result.marks.has(mark) == (names.has(mark.name) and @marks.has(mark))
  }

  Memory { marks: @marks.filter(mark => names.has(mark.name)) }
}

pub fn Memory.with_mark(self, name: Str, place: Place) -> Memory {
  // A name's old mark is replaced, so a loop can't make a memory grow for ever.
  claim every mark: Mark {
    result.marks.has(mark) == if mark.name == name { mark.place == place } else { @marks.has(mark) }
  }

  var marks = @without(name).marks
  marks.insert(marks.partition_point(mark => mark.name < name), Mark { name, place })
  Memory { marks }
}
