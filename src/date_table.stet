// The table that `dig dates` prints.
import ./dating { Dates }
import ./site { Id, Place, Site }

pub data Row { place: Place, dated_by: Id? }

pub fn rows(dig: Frozen<Site>) -> List<Row> {
  dates = Dates(dig)
  dig.places(:layer).map(place => Row { place, dated_by: dates.of(place.first_member)?.find })
}
