// Counts the different places and finds among a question's answers.
import ./site { Id, Place, Site }

pub type Tally { pub readonly layers: Set<Place>, pub readonly finds: Set<Id> }

pub fn Tally.new() -> Tally {
  claim result.layers.size == 0, result.finds.size == 0

  Tally { layers: Set(), finds: Set() }
}

pub fn Tally.add(edit self, dig: Site, id: Id) {
  spec is_find = dig.items[id].sort is :find

  // A find adds one to the count the first time that it's met, and never again. No other find can
  // stand in for it.
  claim @finds.size == old @finds.size + Int(is_find and not (old @finds).has(id))
  claim every find: Id {
    @finds.has(find) == ((old @finds).has(find) or is_find and find == id)
  }

  // Equal layers count as one.
  claim every place: Place {
    @layers.has(place) == ((old @layers).has(place) or not is_find and place == dig.place_of(id))
  }

  match dig.items[id].sort {
    :layer => @layers.add(dig.place_of(id))
    :find => @finds.add(id)
  }
}
