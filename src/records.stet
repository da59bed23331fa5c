// Reads a whole file of records into a site. Its lines may come in any order.
import ./entry { Entry }
import ./site { Id, Item, Link, Relation, Site }

pub data Problem { line: Int, message: Text }

// The problems are in the order of their lines.
pub data BadRecords { problems: List<Problem> }

pub fn read(text: Str) -> Frozen<Site> {
  entries = parse_lines(text)

  var draft = Draft {}
  for (line, parsed) in entries {
    if parsed is :layer(item) | :find(item, _) { draft.declare(item, line) }
  }

  for (line, parsed) in entries {
    match parsed {
      :layer(_) => {}
      :find(item, layer) => draft.put_in_layer(item.name, layer, line)
      :links(subject, relation, objects) => draft.link(subject, relation, objects, line)
    }
  }

  dig = Site(draft.items.values(), draft.links)
  problems = draft.problems + finds_in_two_places(dig)
  if not problems.is_empty() {
    fail BadRecords { problems: problems.sorted_by(problem => problem.line) }
  }

  Frozen.of(dig)
}

// Returns each entry with its line's number. Malformed lines are reported before any names are
// looked up, or every mention of a layer whose own line is malformed would be reported too.
fn parse_lines(text: Str) -> List<(Int, Entry)> {
  var entries = List<(Int, Entry)>(), problems = List<Problem>()
  for index, line_text in text.lines() {
    line = index + 1
    parsed = entry.parse(line_text) catch mistake {
      problems.push(Problem { line, message: mistake.message })
      continue
    }

    if parsed is some(found) { entries.push((line, found)) }
  }

  if not problems.is_empty() { fail BadRecords { problems } }
  entries
}

// A site that's being put together. An item's id is its position in `items`.
type Draft { items: Map<Text, Item> = Map(), links: List<Link> = [], problems: List<Problem> = [] }

// A find may be entered again, since it can be on the sheets of two layers that are equal.
fn Draft.declare(edit self, item: Item, line: Int) {
  earlier = @items.get(item.name) else {
    @items[item.name] = item
    return
  }

  if item.sort is :layer or earlier.sort is :layer {
    @problems.push(Problem { line, message: "there is already a {earlier.sort.name} {item.name}" })
  } else if not have_same_details(earlier, item) {
    message = "find {item.name} was already entered with other details"
    @problems.push(Problem { line, message })
  }
}

// Only one entry is kept, so it isn't enough for values to match. Text in quotes can match a
// number, and a range matches any that it overlaps.
fn have_same_details(a: Item, b: Item) -> Bool {
  a.details.size == b.details.size
    and a.details.all(
      (name, value) => b.details.get(name) is some(other)
        and value.matches(other)
        and value.span == other.span
    )
}

fn Draft.put_in_layer(edit self, find: Str, layer: Str, line: Int) {
  subject = @look_up_layer(layer, line) else return
  object = @items.position(find) else panic("every find has been declared")
  @links.push(Link { subject, relation: :holds, object, line })
}

fn Draft.link(edit self, subject_name: Str, relation: Relation, object_names: [Text], line: Int) {
  found_subject = @look_up_layer(subject_name, line)
  for name in object_names {
    if @look_up_layer(name, line) is some(object) and found_subject is some(subject) {
      @links.push(Link { subject, relation, object, line })
    }
  }
}

// Notes a problem if there's no such layer.
fn Draft.look_up_layer(edit self, name: Str, line: Int) -> Id? {
  if @items.position(name) is some(id) and @items.value_at(id).sort is :layer { return id }
  @problems.push(Problem { line, message: "there is no layer {name}" })
  none
}

fn finds_in_two_places(dig: Site) -> List<Problem> {
  var first_layers = Map<Id, Id>(), problems = List<Problem>()
  for link in dig.links {
    if link.relation is not :holds { continue }
    first = first_layers.get_or_insert(link.object, link.subject)
    if dig.place_of(first) != dig.place_of(link.subject) {
      message = "find {dig.name(link.object)} is already in {dig.name(first)}, "
        + "which doesn't equal {dig.name(link.subject)}"
      problems.push(Problem { line: link.line, message })
    }
  }

  problems
}
