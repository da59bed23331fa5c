// An excavation: its layers and finds, the links that were recorded between them, and the places
// that equal layers form.
import graph
import ./value { Value }

// The index of an item in its site.
pub type Id = Size

pub type Sort = layer | find

// A layer or a find. Its kind, such as wall or coin, is the detail named "kind".
pub data Item { name: Text, sort: Sort, details: Map<Text, Value> = Map() }

pub table Relation | backward_phrase: Str {
  covers           | "is covered by"
  cuts             | "is cut by"
  equals           | "equals"
  holds            | "was found in"
}

// What one line of the records says about two items.
pub data Link { subject: Id, relation: Relation, object: Id, line: Int }

pub type Direction = forward | backward

// A link, as it's walked in one direction.
pub data Hop { link: Link, direction: Direction }

pub fn Hop.start(self) -> Id {
  if @direction is :forward { @link.subject } else { @link.object }
}

pub fn Hop.end(self) -> Id {
  if @direction is :forward { @link.object } else { @link.subject }
}

// A hop goes from one end of its link to the other, and forward is the way that the link reads.
pub proof fn a_hop_spans_its_link(hop: Hop) {
  claim match hop.direction {
    :forward => hop.start() == hop.link.subject and hop.end() == hop.link.object
    :backward => hop.start() == hop.link.object and hop.end() == hop.link.subject
  }
}

// A layer with all the layers that are equal to it, or else one find.
pub data Place { first_member: Id }

pub type Site {
  pub readonly items: List<Item>,
  pub readonly links: List<Link>,
  ids: Map<Text, Id>,
  exits: List<List<Hop>>,
  first_members: List<Id>,
  members: List<List<Id>>,  // A place's members are listed under the first of them.
}
  claim @exits.size == @items.size, @first_members.size == @items.size
  claim are_recorded(@exits, @links)
  claim joins_equal_layers(@first_members, @links)

// Every hop that's listed for an item starts at that item, and follows one of the links.
spec fn are_recorded(exits: [List<Hop>], links: [Link]) -> Bool {
  every id, hops in exits {
    every hop in hops { hop.start() == id and links.has(hop.link) }
  }
}

spec fn joins_equal_layers(first_members: [Id], links: [Link]) -> Bool {
  every link in links {
    if link.relation is :equals {
      link.subject < first_members.size
        and link.object < first_members.size
        and first_members[link.subject] == first_members[link.object]
    }
  }
}

pub fn Site.new(take items: List<Item>, take links: List<Link>) -> Site {
  require links.all(link => link.subject < items.size and link.object < items.size)
  claim result.links == old links

  first_members = join_equal_layers(items.size, links)
  var members = List.filled(items.size, List<Id>()), ids = Map<Text, Id>()
  for id, item in items {
    members[first_members[id]].push(id)
    ids[item.name] = id
  }

  exits = list_exits(items.size, links)
  Site { items, links, ids, exits, first_members, members }
}

fn list_exits(item_count: Size, links: [Link]) -> List<List<Hop>> {
  claim result.size == item_count, are_recorded(result, links)

  var exits = List.filled(item_count, List<Hop>())
  for link in links {
    exits[link.subject].push(Hop { link, direction: :forward })
    exits[link.object].push(Hop { link, direction: :backward })
  }

  exits
}

// Returns the first member of each item's place.
fn join_equal_layers(item_count: Size, links: [Link]) -> List<Id> {
  require links.all(link => link.subject < item_count and link.object < item_count)
  claim result.size == item_count, joins_equal_layers(result, links)

  var sets = graph.UnionFind.new()
  for at, link in links {
    invariant every done in links[..at] {
      if done.relation is :equals {
        sets.smallest_in_set(done.subject) == sets.smallest_in_set(done.object)
      }
    }

    if link.relation is :equals { _ = sets.union(link.subject, link.object) }
  }

  sets.labels(item_count)
}

pub fn Site.id_of(self, name: Str) -> Id? { @ids.get(name) }

pub fn Site.name(self, id: Id) -> Str { @items[id].name }

// The hops that start at this very item, in the order that they were recorded.
pub fn Site.hops_from(self, id: Id) -> [Hop] {
  claim every hop in result { hop.start() == id and @links.has(hop.link) }

  @exits[id]
}

pub fn Site.place_of(self, id: Id) -> Place { Place { first_member: @first_members[id] } }

// Two layers that were declared equal are one place.
pub proof fn equal_layers_are_one_place(site: Site, link: Link) {
  require site.links.has(link), link.relation is :equals
  claim site.place_of(link.subject) == site.place_of(link.object)
}

pub fn Site.members_of(self, place: Place) -> [Id] { @members[place.first_member] }

// The places of all the layers, or of all the finds, in the order that they were recorded.
pub fn Site.places(self, sort: Sort) -> List<Place> {
  var places = List<Place>()
  for id, item in @items {
    if item.sort == sort and @first_members[id] == id { places.push(Place { first_member: id }) }
  }

  places
}

// A place has the details of all its members, so it may have several values for one name.
pub fn Site.values(self, place: Place, detail: Str) -> List<read Value> {
  from self

  var values = List<read Value>()
  for id in @members_of(place) {
    if @items[id].details.get(detail) is some(value) { values.push(value) }
  }

  values
}
