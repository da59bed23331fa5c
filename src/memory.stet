// The places that a walker remembers, by name.
import ./site { Place }

pub data Note { name: Text, place: Place }

// The notes are sorted by name, so that the order in which they were made doesn't tell two
// memories apart.
pub type Memory { pub readonly notes: List<Note> }
  claim every at, later in @notes {
    every earlier in @notes[..at] { earlier.name < later.name }
  }

pub fn Memory.new() -> Memory { Memory { notes: [] } }

pub fn Memory.recall(self, name: Str) -> Place? {
  claim every note in @notes {
    if note.name == name { result == note.place }
  }

  claim (result is none) == every note in @notes { note.name != name }

  @notes.first_where(note => note.name == name)?.place
}

pub fn Memory.without(self, name: Str) -> Memory {
  claim every note: Note {
    result.notes.has(note) == (note.name != name and @notes.has(note))
  }

  Memory { notes: @notes.filter(note => note.name != name) }
}

pub fn Memory.only(self, names: Set<Text>) -> Memory {
  claim every note: Note {
    result.notes.has(note) == (names.has(note.name) and @notes.has(note))
  }

  Memory { notes: @notes.filter(note => names.has(note.name)) }
}

pub fn Memory.with_note(self, name: Str, place: Place) -> Memory {
  // A name's old note is replaced, so a loop can't make a memory grow for ever.
  claim every note: Note {
    result.notes.has(note) == if note.name == name { note.place == place } else { @notes.has(note) }
  }

  var notes = @without(name).notes
  notes.insert(notes.partition_point(note => note.name < name), Note { name, place })
  Memory { notes }
}
