// Works out how early each place can be, from the finds in it and below it.
import ./sequence
import ./site { Id, Item, Site }
import ./value { Number, Span, Value }

pub fn is_intrusive(find: Item) -> Bool {
  find.details.get("intrusive") is some(value) and value.matches(Value.bare("yes"))
}

// Returns none for an item that dates nothing.
pub fn dating_years(item: Item) -> read Span? {
  if item.sort is :layer or is_intrusive(item) { return none }
  (try item.details.get("year")).span else panic("the records refuse a year that's text")
}

// A find that can date a place, and its first year.
pub data Clue { find: Id, year: Number }

pub type Dates {
  pub readonly site: Frozen<Site>,
  clues: List<Clue>,   // The latest come first, and those that tie are in the order of the records.
  ranks: List<Size?>,  // for each item, the position of the first clue in or below it
}

pub fn Dates.new(dig: Frozen<Site>) -> Dates {
  clues = latest_first(gather_clues(dig))
  ranks = sequence.first_beneath(dig, clues.map(clue => clue.find))
  Dates { site: dig, clues, ranks }
}

fn gather_clues(dig: Site) -> List<Clue> {
  var clues = List<Clue>()
  for id, item in dig.items {
    if dating_years(item) is some(years) { clues.push(Clue { find: id, year: years.first }) }
  }

  clues
}

fn latest_first(take clues: List<Clue>) -> List<Clue> {
  clues.sort_with((a, b) => b.year.is_less(a.year))
  clues
}

// The date of this layer's place, with the first find that gives it, or none if it's undated.
pub fn Dates.of(self, id: Id) -> read Clue? { @clues[try @ranks[id]] }

// Where that find stands among all that can date a place. Those with the same first year have
// consecutive ranks, in the order of the records.
pub fn Dates.rank(self, id: Id) -> Size? { @ranks[id] }
