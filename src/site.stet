// An excavation: its layers and finds, the links that were recorded between them, and the places
// that equal layers form.
import graph
import ./value { Value }

// The index of an item in its site.
pub type Id = Size

pub type Sort = layer | find

// A layer or a find. Its kind, such as wall or coin, is the detail named "kind".
pub data Item { name: Text, sort: Sort, details: Map<Text, Value> = Map() }

pub table Relation | backward_phrase: Str {
  covers           | "is covered by"
  cuts             | "is cut by"
  equals           | "equals"
  holds            | "was found in"
}

// What one line of the records says about two items.
pub data Link { subject: Id, relation: Relation, object: Id, line: Int }

pub type Direction = forward | backward

// A link, as it's walked in one direction.
pub data Hop { link: Link, direction: Direction }

pub fn Hop.start(self) -> Id {
  if @direction is :forward { @link.subject } else { @link.object }
}

pub fn Hop.end(self) -> Id {
  if @direction is :forward { @link.object } else { @link.subject }
}

// A hop goes from one end of its link to the other, and forward is the way that the link reads.
pub proof fn a_hop_spans_its_link(hop: Hop) {
  claim match hop.direction {
    :forward => hop.start() == hop.link.subject and hop.end() == hop.link.object
    :backward => hop.start() == hop.link.object and hop.end() == hop.link.subject
  }
}

// A layer with all the layers that are equal to it, or else one find.
pub data Place { first_member: Id }

pub type Site {
  pub readonly items: List<Item>,
  pub readonly links: List<Link>,
  ids: Map<Text, Id>,
  exits: List<List<Hop>>,
  first_members: List<Id>,
  members: List<List<Id>>,  // A place's members are listed under the first of them.
}
  claim @exits.size == @items.size, @first_members.size == @items.size
  claim every link in @links { fits(link, @items) }
  claim are_recorded(@exits, @links), are_all_listed(@exits, @links)
  claim joins_equal_layers(@first_members, @links), joins_nothing_else(@first_members, @links)
  claim are_first(@first_members), lists_members(@members, @first_members)

// A link is between items of the site, and only layers can be equal.
fn fits(link: Link, items: [Item]) -> Bool {
  link.subject < items.size
    and link.object < items.size
    and (link.relation is not :equals
      or items[link.subject].sort is :layer and items[link.object].sort is :layer)
}

// Every hop that's listed for an item starts at that item, and follows one of the links.
spec fn are_recorded(exits: [List<Hop>], links: [Link]) -> Bool {
  every id, hops in exits {
    every hop in hops { hop.start() == id and links.has(hop.link) }
  }
}

// Every link can be walked from both of its ends.
spec fn are_all_listed(exits: [List<Hop>], links: [Link]) -> Bool {
  every link in links {
    link.subject < exits.size
      and exits[link.subject].has(Hop { link, direction: :forward })
      and link.object < exits.size
      and exits[link.object].has(Hop { link, direction: :backward })
  }
}

spec fn joins_equal_layers(first_members: [Id], links: [Link]) -> Bool {
  every link in links {
    if link.relation is :equals {
      link.subject < first_members.size
        and link.object < first_members.size
        and first_members[link.subject] == first_members[link.object]
    }
  }
}

// No `equals` link leads into this group of items, or out of it.
pub spec fn is_closed(group: [Id], links: [Link]) -> Bool {
  every link in links {
    if link.relation is :equals { group.has(link.subject) == group.has(link.object) }
  }
}

// No place is partly inside a closed group. The items that chains of `equals` links lead to from
// one item are such a group, so its place has no others.
spec fn joins_nothing_else(first_members: [Id], links: [Link]) -> Bool {
  every group: List<Id> {
    if is_closed(group, links) {
      every id, first in first_members { group.has(id) == group.has(first) }
    }
  }
}

spec fn are_first(first_members: [Id]) -> Bool {
  every id, first in first_members { first <= id and first_members[first] == first }
}

spec fn lists_members(members: [List<Id>], first_members: [Id]) -> Bool {
  members.size == first_members.size and every first, listed in members {
    every id: Id {
      listed.has(id) == (id < first_members.size and first_members[id] == first)
    }
  }
}

pub fn Site.new(take items: List<Item>, take links: List<Link>) -> Site {
  require links.all(link => fits(link, items))
  claim result.links == old links, identical(result.items, old items)

  first_members = join_equal_layers(items.size, links)
  members = list_members(first_members)
  var ids = Map<Text, Id>()
  for id, item in items { ids[item.name] = id }

  exits = list_exits(items.size, links)
  Site { items, links, ids, exits, first_members, members }
}

fn list_members(first_members: [Id]) -> List<List<Id>> {
  claim lists_members(result, first_members)

  var members = List.filled(first_members.size, List<Id>())
  for id, first in first_members { members[first].push(id) }

  members
}

fn list_exits(item_count: Size, links: [Link]) -> List<List<Hop>> {
  claim result.size == item_count, are_recorded(result, links), are_all_listed(result, links)

  var exits = List.filled(item_count, List<Hop>())
  for link in links {
    exits[link.subject].push(Hop { link, direction: :forward })
    exits[link.object].push(Hop { link, direction: :backward })
  }

  exits
}

// Returns the first member of each item's place.
fn join_equal_layers(item_count: Size, links: [Link]) -> List<Id> {
  require links.all(link => link.subject < item_count and link.object < item_count)
  claim result.size == item_count, are_first(result)
  claim joins_equal_layers(result, links), joins_nothing_else(result, links)

  var sets = graph.UnionFind.new()
  for at, link in links {
    invariant every group: List<Id> {
      if is_closed(group, links) {
        every id in 0..item_count { group.has(id) == group.has(sets.smallest_in_set(id)) }
      }
    }

    invariant every done in links[..at] {
      if done.relation is :equals {
        sets.smallest_in_set(done.subject) == sets.smallest_in_set(done.object)
      }
    }

    if link.relation is :equals { _ = sets.union(link.subject, link.object) }
  }

  sets.labels(item_count)
}

pub fn Site.id_of(self, name: Str) -> Id? { @ids.get(name) }

pub fn Site.name(self, id: Id) -> Str { @items[id].name }

// The hops that start at this very item, in the order that they were recorded.
pub fn Site.hops_from(self, id: Id) -> [Hop] {
  claim every hop in result { hop.start() == id and @links.has(hop.link) }
  claim every hop: Hop {
    if hop.start() == id and @links.has(hop.link) { result.has(hop) }
  }

  @exits[id]
}

pub fn Site.place_of(self, id: Id) -> Place { Place { first_member: @first_members[id] } }

// Two layers that were declared equal are one place.
pub proof fn equal_layers_are_one_place(site: Site, link: Link) {
  require site.links.has(link), link.relation is :equals
  claim site.place_of(link.subject) == site.place_of(link.object)
}

// Items that no chain of `equals` links connects are different places.
pub proof fn unconnected_items_are_apart(site: Site, group: List<Id>, inside: Id, outside: Id) {
  require inside < site.items.size, outside < site.items.size
  require is_closed(group, site.links), group.has(inside), not group.has(outside)
  claim site.place_of(inside) != site.place_of(outside)
}

pub proof fn a_find_has_its_own_place(site: Site, find: Id, other: Id) {
  require find < site.items.size, other < site.items.size, site.items[find].sort is :find
  claim (site.place_of(other) == site.place_of(find)) == (other == find)

  if other != find { unconnected_items_are_apart(site, [find], find, other) }
}

pub spec fn Site.are_together(self, a: Id, b: Id) -> Bool {
  a == b or a < @items.size and b < @items.size and @place_of(a) == @place_of(b)
}

pub spec fn Site.is_in(self, id: Id, place: Place) -> Bool {
  id < @items.size and @place_of(id) == place
}

pub fn Site.members_of(self, place: Place) -> [Id] {
  claim every id: Id { result.has(id) == @is_in(id, place) }

  @members[place.first_member]
}

// The places of all the layers, or of all the finds, in the order that they were recorded.
pub fn Site.places(self, sort: Sort) -> List<Place> {
  claim every id, item in @items {
    if item.sort == sort { result.has(@place_of(id)) }
  }

  claim every place in result {
    @is_in(place.first_member, place) and @items[place.first_member].sort == sort
  }

  claim result.all_distinct(place => place.first_member)

  prove every id, first in @first_members { @items[first].sort == @items[id].sort } by {
    if @items[id].sort is :find { a_find_has_its_own_place(self, id, first) }
    if @items[first].sort is :find { a_find_has_its_own_place(self, first, id) }
  }

  var places = List<Place>()
  for id, item in @items {
    invariant every place in places { place.first_member < id }

    if item.sort == sort and @first_members[id] == id { places.push(Place { first_member: id }) }
  }

  places
}

// A place has the details of all its members, so it may have several values for one name.
pub fn Site.values(self, place: Place, detail: Str) -> List<read Value> {
  from self
  claim every value in result {
    any id: Id {
      @is_in(id, place) and @items[id].details.get(detail) == value
    }
  }

  claim every id: Id {
    if @is_in(id, place) and @items[id].details.get(detail) is some(value) { result.has(value) }
  }

  var values = List<read Value>()
  for id in @members_of(place) {
    if @items[id].details.get(detail) is some(value) { values.push(value) }
  }

  values
}

// The first layer or find in the records whose value for this detail isn't a number or a range.
pub fn Site.first_non_number(self, detail: Str) -> Id? {
  claim if result is some(id) {
    id < @items.size and @items[id].details.get(detail) is some(value) and value.span is none
  }

  claim every item in @items[..(result else @items.size)] {
    if item.details.get(detail) is some(value) { value.span is not none }
  }

  @items.find_where(item => item.details.get(detail) is some(value) and value.span is none)
}
