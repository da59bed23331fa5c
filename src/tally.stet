// Counts the different places and finds among a question's answers.
import ./site { Id, Place, Site }

pub type Tally { pub readonly layers: Set<Place>, pub readonly finds: Set<Place> }

pub fn Tally.new() -> Tally { Tally { layers: Set(), finds: Set() } }

pub fn Tally.add(edit self, dig: Site, id: Id) {
  // A find adds one to the count the first time that it's met, and never again.
  claim if dig.items[id].sort is :find {
    @finds.has(dig.place_of(id))
      and @finds.size == old @finds.size + Int(not (old @finds).has(dig.place_of(id)))
  } else {
    @finds.size == old @finds.size
  }

  claim every place in old @finds { @finds.has(place) }

  match dig.items[id].sort {
    :layer => @layers.add(dig.place_of(id))
    :find => @finds.add(dig.place_of(id))
  }
}
