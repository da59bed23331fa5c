// The table that `dig dates` prints.
import ./dating { Clue, Dates }
import ./loops { Tangle }
import ./route { Route }
import ./sequence
import ./site { Id, Place, Site }
import ./value { Span }

pub data Row {
  place: Place,
  dated_by: Id?,
  residual: List<Id>,
  intrusive: List<Id>,
  disturbed: List<Id>,
  is_doubtful: Bool,
}

pub fn rows(dig: Frozen<Site>, tangles: [Tangle]) -> List<Row> {
  claim every row in result {
    any date: Clue? {
      dating.is_date_of(date, row.place.first_member, dig.value) and row.dated_by == date?.find
    }
  }

  dates = Dates(dig)
  loops_beneath = sequence.first_beneath(dig, tangles.flat_map(tangle => tangle.layers))
  dig.places(:layer)
    .map(place => row_for(place, dates, loops_beneath[place.first_member] is not none))
}

fn row_for(place: Place, dates: Dates, is_doubtful: Bool) -> Row {
  claim result.place == place
  claim any date: Clue? {
    dating.is_date_of(date, place.first_member, dates.site.value) and result.dated_by == date?.find
  }

  date = dates.of(place.first_member)
  var residual = List<Id>(), intrusive = List<Id>(), disturbed = List<Id>()
  for find in own_finds(dates.site, place) {
    match dates.standing(find) {
      :marked(:intrusive) => intrusive.push(find)
      :marked(:disturbed) => disturbed.push(find)
      :trusted(years) => if is_residual(years, date) { residual.push(find) }
    }
  }

  Row { place, dated_by: date?.find, residual, intrusive, disturbed, is_doubtful }
}

// Gives each find once, in the order of the records.
fn own_finds(dig: Frozen<Site>, place: Place) -> List<Id> {
  Route(dig, place.first_member).follow([route.to_finds]).map(found => found.end())
}

fn is_residual(years: read Span?, date: read Clue?) -> Bool {
  years is some(span) and date is some(clue) and span.last.is_less(clue.year)
}
