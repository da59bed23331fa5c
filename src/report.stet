// Puts what the program finds into words.
import printf
import ./date_table { Row }
import ./loops { Tangle }
import ./route { Move, Route }
import ./site { Hop, Id, Item, Place, Site }
import ./tally { Tally }
import ./walker { Walker }

// Everything is printed through this, since quoted text in the records could control a terminal.
pub fn line(text: Str) -> Text { printf.replace_control_chars(text) + "\n" }

pub fn summary(dig: Site, tangles: [Tangle]) -> Text {
  layers = dig.items.count(item => item.sort is :layer).with_noun("layer", "layers")
  places = dig.places(:layer).size.with_noun("place", "places")
  finds = dig.places(:find).size.with_noun("find", "finds")
  contradictions = tangles.size.with_noun("contradiction", "contradictions")
  line("{layers} in {places}, {finds}, {contradictions}")
}

pub fn contradiction(file_name: Str, tangle: Tangle) -> Text {
  names = list_names(tangle.example.site.value, tangle.layers)
  line("{file_name}: contradictory loop among {names}") + route_lines(tangle.example)
}

pub fn answer(found: Walker) -> Text {
  dig = found.route.site
  var heading = describe_place(dig.value, found.route.place())
  for note in found.memory.notes {
    heading.add(
      ", @{note.name} is {dig.members_of(note.place).map(id => dig.name(id)).join(" = ")}"
    )
  }

  line(heading) + route_lines(found.route)
}

pub fn total(counted: Tally) -> Text {
  var parts = List<Text>()
  if counted.layers.size > 0 { parts.push(counted.layers.size.with_noun("place", "places")) }
  if counted.finds.size > 0 { parts.push(counted.finds.size.with_noun("find", "finds")) }
  line(if parts.is_empty() { "No answers" } else { "Total: {parts.join(" and ")}" })
}

pub fn date_row(dig: Site, row: Row) -> Text {
  var parts: List<Text> = [describe_date(dig, row.dated_by)]
  if not row.residual.is_empty() { parts.push("residual {list_names(dig, row.residual)}") }
  if not row.intrusive.is_empty() { parts.push("intrusive {list_names(dig, row.intrusive)}") }
  if not row.disturbed.is_empty() { parts.push("disturbed {list_names(dig, row.disturbed)}") }
  if row.is_doubtful { parts.push("doubtful") }
  line("{describe_place(dig, row.place)}: {parts.join("; ")}")
}

pub fn date_total(rows: [Row]) -> Text {
  dated = rows.count(row => row.dated_by is not none)
  line("Total: {rows.size.with_noun("place", "places")}, {dated.with_commas()} dated")
}

fn describe_date(dig: Site, dated_by: Id?) -> Text {
  find = dig.items[dated_by else return "undated"]
  "{find.details["year"].first_year_spelling()} or later, by {find.name}"
}

fn list_names(dig: Site, ids: [Id]) -> Text { ids.map(id => dig.name(id)).join(", ") }

fn describe_place(dig: Site, place: Place) -> Text {
  dig.members_of(place).map(id => describe_item(dig.items[id])).join(" = ")
}

fn describe_item(item: Item) -> Text {
  var text = item.name, details = List<Text>()
  for name, value in item.details {
    if name == "kind" {
      text.add(" {value.spelling}")
    } else {
      details.push("{name}={value.spelling}")
    }
  }

  if details.is_empty() { text } else { "{text} ({details.join(" ")})" }
}

fn route_lines(walked: Route) -> Text {
  walked.moves().map(move => line("    {describe_move(walked.site.value, move)}")).join("")
}

fn describe_move(dig: Site, move: Move) -> Text {
  match move {
    :start(id) => "start at {dig.name(id)}"
    :hop(hop) => describe_hop(dig, hop)
    :back(id) => "back to {dig.name(id)}"
  }
}

fn describe_hop(dig: Site, hop: Hop) -> Text {
  verb = match hop.direction {
    :forward => hop.link.relation.name
    :backward => hop.link.relation.backward_phrase
  }

  "{dig.name(hop.start())} {verb} {dig.name(hop.end())} (line {hop.link.line})"
}
