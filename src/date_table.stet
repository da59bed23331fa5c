// The table that `dig dates` prints.
import ./dating { Clue, Dates }
import ./loops { Tangle }
import ./route { Route }
import ./sequence
import ./site { Id, Item, Place, Site }

pub data Row {
  place: Place,
  dated_by: Id?,
  residual: List<Id>,
  intrusive: List<Id>,
  disturbed: List<Id>,
  is_doubtful: Bool,
}

pub fn rows(dig: Frozen<Site>, tangles: [Tangle]) -> List<Row> {
  claim every row in result {
    any date: Clue? {
      dating.is_date_of(date, row.place.first_member, dig.value) and row.dated_by == date?.find
    }
  }

  dates = Dates(dig)
  loops_beneath = sequence.first_beneath(dig, tangles.flat_map(tangle => tangle.layers))
  dig.places(:layer)
    .map(place => row_for(place, dates, loops_beneath[place.first_member] is not none))
}

fn row_for(place: Place, dates: Dates, is_doubtful: Bool) -> Row {
  claim result.place == place
  claim any date: Clue? {
    dating.is_date_of(date, place.first_member, dates.site.value) and result.dated_by == date?.find
  }

  dig = dates.site
  date = dates.of(place.first_member)
  finds = own_finds(dig, place)
  undisturbed = finds.filter(id => not dates.disturbed_finds.has(id))
  Row {
    place,
    dated_by: date?.find,
    residual: undisturbed.filter(id => date is some(clue) and is_residual(dig.items[id], clue)),
    intrusive: finds.filter(id => dating.is_intrusive(dig.items[id])),
    disturbed: finds.filter(
      id => dates.disturbed_finds.has(id) and not dating.is_intrusive(dig.items[id])
    ),
    is_doubtful,
  }
}

// Gives each find once, in the order of the records.
fn own_finds(dig: Frozen<Site>, place: Place) -> List<Id> {
  Route(dig, place.first_member).follow([route.to_finds]).map(found => found.end())
}

fn is_residual(find: Item, date: Clue) -> Bool {
  dating.dating_years(find) is some(years) and years.last.is_less(date.year)
}
