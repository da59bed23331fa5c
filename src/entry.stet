// One line of the records.
import scan { Scanner }
import ./marks
import ./site { Item, Relation, Sort }
import ./value { Value }
import ./words { Mistake }

pub type Entry =
  | layer(Item)                                          // layer 104 wall trench=A
  | find(Item, layer: Text)                              // find C1 coin in 106 year=335
  | links(subject: Text, Relation, objects: List<Text>)  // 104 covers 106, 107

spec fn has_no_unclear_mark(item: Item) -> Bool {
  mark = if item.sort is :layer { "disturbed" } else { "intrusive" }
  if item.details.get(mark) is some(value) {
    value.matches(Value.bare("yes")) or value.matches(Value.bare("no"))
  }
}

// Returns none for a line that's blank, or only a comment.
pub fn parse(line: Str) -> Entry? {
  // Dating trusts a find unless a mark says yes, so a mark that says anything else has to say no.
  claim if succeeds and result is :layer(item) | :find(item, _) { has_no_unclear_mark(item) }

  var input = words.scanner(words.strip_record_comment(line))
  if words.is_finished(edit input) { return none }
  if words.eat_keyword(edit input, "layer") { return parse_layer(edit input) }
  if words.eat_keyword(edit input, "find") { return parse_find(edit input) }
  parse_links(edit input)
}

fn parse_layer(edit input: Scanner) -> Entry {
  offset = words.next_offset(edit input)
  name = words.read_word(edit input, "the layer's name")
  if name is "layer" | "find" {
    fail Mistake { offset, message: "a layer can't be named `{name}`" }
  }

  kind = words.read_value(edit input, "the layer's kind")
  :layer(parse_details(edit input, name, :layer, kind))
}

fn parse_find(edit input: Scanner) -> Entry {
  name = words.read_word(edit input, "the find's name")
  kind = words.read_value(edit input, "the find's kind")
  words.expect_keyword(edit input, "in")
  layer = words.read_word(edit input, "a layer's name")
  :find(parse_details(edit input, name, :find, kind), layer)
}

fn parse_details(edit input: Scanner, item_name: Str, sort: Sort, kind: Value) -> Item {
  claim if succeeds { result.sort == sort and has_no_unclear_mark(result) }

  var details = Map<Text, Value>()
  details["kind"] = kind
  while not words.is_finished(edit input) {
    offset = words.next_offset(edit input)
    name = words.read_detail_name(edit input)
    words.expect_symbol(edit input, "=")
    value = if name == "year" {
      words.read_year(edit input)
    } else {
      words.read_value(edit input, "a value")
    }

    if details.has(name) { fail Mistake { offset, message: "`{name}` is given twice" } }
    if name == marks.mark_for(sort).name and marks.meaning_of(value) is :unclear {
      message = "a {sort.name}'s `{name}` has to be `yes` or `no`, "
        + "but this one has {name}={value.spelling}"
      fail Mistake { offset, message }
    }

    details[name] = value
  }

  Item { name: item_name, sort, details }
}

fn parse_links(edit input: Scanner) -> Entry {
  subject = words.read_word(edit input, "`layer`, `find` or a layer's name")
  relation = parse_relation(edit input)
  var objects: List<Text> = [words.read_word(edit input, "a layer's name")]
  while not words.is_finished(edit input) {
    words.expect_symbol(edit input, ",")
    objects.push(words.read_word(edit input, "a layer's name"))
  }

  :links(subject, relation, objects)
}

fn parse_relation(edit input: Scanner) -> Relation {
  for relation in [Relation.covers, Relation.cuts, Relation.equals] {
    if words.eat_keyword(edit input, relation.name) { return relation }
  }

  fail words.expected(edit input, "`covers`, `cuts` or `equals`")
}
