// Works out how early each place can be, from the finds in it and below it.
import ./marks { Mark }
import ./sequence { lies_beneath }
import ./site { Id, Item, Link, Place, Site }
import ./value { Number, Span, Value }

spec fn is_intrusive_find(item: Item) -> Bool {
  item.sort is :find
    and item.details.get("intrusive") is some(value)
    and value.matches(Value.bare("yes"))
}

spec fn is_disturbed_layer(item: Item) -> Bool {
  item.sort is :layer
    and item.details.get("disturbed") is some(value)
    and value.matches(Value.bare("yes"))
}

spec fn is_disturbed_place(place: Place, dig: Site) -> Bool {
  any id, item in dig.items { dig.is_in(id, place) and is_disturbed_layer(item) }
}

spec fn is_disturbed_find(find: Id, dig: Site) -> Bool {
  any link in dig.links {
    link.relation is :holds
      and link.object == find
      and is_disturbed_place(dig.place_of(link.subject), dig)
  }
}

// Equal layers are one place, so a mark on any of them disturbs the finds of them all.
fn disturbed_places(dig: Site) -> Set<Place> {
  claim every place: Place { result.has(place) == is_disturbed_place(place, dig) }

  var places = Set<Place>()
  for id, item in dig.items {
    if item.sort is :layer and marks.is_marked(item) { places.add(dig.place_of(id)) }
  }

  places
}

fn disturbed_finds(dig: Site) -> Set<Id> {
  claim every find: Id { result.has(find) == is_disturbed_find(find, dig) }

  places = disturbed_places(dig)
  var finds = Set<Id>()
  for link in dig.links {
    if link.relation is :holds and places.has(dig.place_of(link.subject)) { finds.add(link.object) }
  }

  finds
}

// What a find counts for. It's marked by its own mark or its place's, and then dates nothing.
pub type Standing = marked(Mark) | trusted(years: read Span?)

// A find that has both marks counts as intrusive.
fn standing_of(find: Id, dig: Site, disturbed: Set<Id>) -> Standing {
  from dig

  item = dig.items[find]
  if marks.is_marked(item) { return :marked(:intrusive) }
  if disturbed.has(find) { return :marked(:disturbed) }
  year = item.details.get("year") else return :trusted(none)
  :trusted(year.span else panic("the records refuse a year that's text"))
}

// A find that can date a place, and its first year.
pub data Clue { find: Id, year: Number }

spec fn is_clue(clue: Clue, dig: Site) -> Bool {
  clue.find < dig.items.size
    and dig.items[clue.find].sort is :find
    and not is_intrusive_find(dig.items[clue.find])
    and not is_disturbed_find(clue.find, dig)
    and dig.items[clue.find].details.get("year") is some(given)
    and given.span is some(years)
    and years.first == clue.year
}

// Whether the date is the latest first year among the finds in or below this layer's place.
pub spec fn is_date_of(date: Clue?, id: Id, dig: Site) -> Bool {
  (if date is some(clue) {
    is_clue(clue, dig) and lies_beneath(clue.find, id, dig.links)
  })
    and every other: Clue {
      if is_clue(other, dig) and lies_beneath(other.find, id, dig.links) {
        date is some(latest) and latest.year.minus(other.year) >= 0
      }
    }
}

pub type Dates {
  pub readonly site: Frozen<Site>,
  disturbed_finds: Set<Id>,
  clues: List<Clue>,   // The latest come first, and those that tie are in the order of the records.
  ranks: List<Size?>,  // for each item, the position of the first clue in or below it
}
  claim @ranks.size == @site.items.size
  claim every id, rank in @ranks {
    match rank {
      none => is_date_of(none, id, @site.value)
      some(at) => at < @clues.size and is_date_of(@clues[at], id, @site.value)
    }
  }

pub fn Dates.new(dig: Frozen<Site>) -> Dates {
  claim identical(result.site, dig)

  disturbed = disturbed_finds(dig)
  clues = latest_first(gather_clues(dig, disturbed))
  ranks = sequence.first_beneath(dig, clues.map(clue => clue.find))
  Dates { site: dig, disturbed_finds: disturbed, clues, ranks }
}

fn gather_clues(dig: Site, disturbed: Set<Id>) -> List<Clue> {
  proved require every find: Id { disturbed.has(find) == is_disturbed_find(find, dig) }
  claim every clue: Clue { result.has(clue) == is_clue(clue, dig) }

  var clues = List<Clue>()
  for id, item in dig.items {
    invariant every clue: Clue { clues.has(clue) == (clue.find < id and is_clue(clue, dig)) }

    if item.sort is :find and standing_of(id, dig, disturbed) is :trusted(some(years)) {
      clues.push(Clue { find: id, year: years.first })
    }
  }

  clues
}

fn latest_first(take clues: List<Clue>) -> List<Clue> {
  claim every clue: Clue { result.has(clue) == (old clues).has(clue) }
  claim every at, clue in result {
    every ahead in result[..at + 1] { ahead.year.minus(clue.year) >= 0 }
  }

  clues.sort_with((a, b) => b.year.is_less(a.year))
  clues
}

pub fn Dates.standing(self, find: Id) -> Standing {
  standing_of(find, @site.value, @disturbed_finds)
}

// The date of this layer's place, with the first find that gives it, or none if it's undated.
pub fn Dates.of(self, id: Id) -> read Clue? {
  claim is_date_of(result, id, @site.value)

  @clues[try @ranks[id]]
}

// A place is dated if one below it is, and never earlier. Equal layers are each beneath the other.
pub proof fn no_place_is_earlier_than_one_below(dates: Dates, upper: Id, lower: Id) {
  require upper < dates.site.items.size, lower < dates.site.items.size
  require lies_beneath(lower, upper, dates.site.links)
  claim if dates.of(lower) is some(below) {
    dates.of(upper) is some(above) and above.year.minus(below.year) >= 0
  }
}

// A find that any line of the records puts in a disturbed layer is never the date of anything.
pub proof fn a_disturbed_layer_dates_nothing(dates: Dates, entry: Link, id: Id) {
  require dates.site.links.has(entry), entry.relation is :holds, id < dates.site.items.size
  require is_disturbed_layer(dates.site.items[entry.subject])
  claim dates.of(id)?.find != entry.object
}

// Where that find stands among all that can date a place. Those with the same first year have
// consecutive ranks, in the order of the records.
pub fn Dates.rank(self, id: Id) -> Size? { @ranks[id] }
