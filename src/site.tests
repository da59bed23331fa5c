fn layer(name: Str, kind: Str) -> Item {
  Item { name, sort: :layer, details: Map.of_pairs([("kind", Value.bare(kind))]) }
}

// a equals c and d equals c, though nothing says that a equals d.
fn sample() -> Site {
  Site(
    [layer("a", "floor"), layer("b", "fill"), layer("c", "surface"), layer("d", "floor")],
    [
      Link { subject: 0, relation: :equals, object: 2, line: 1 },
      Link { subject: 3, relation: :equals, object: 2, line: 2 },
      Link { subject: 3, relation: :covers, object: 1, line: 3 },
    ],
  )
}

test "layers that equal the same layer are one place" {
  site = sample()
  expect site.places(:layer).size == 2
  expect site.members_of(site.place_of(each(0, 2, 3))) == [0, 2, 3]
  expect site.members_of(site.place_of(1)) == [1]
}

test "a place has the details of all its layers" {
  site = sample()
  expect site.values(site.place_of(3), "kind").map(value => value.spelling)
    == ["floor", "surface", "floor"]
}

test "a link can be walked from either end" {
  site = sample()
  expect site.hops_from(3).map(hop => hop.end()) == [2, 1]
  expect site.hops_from(1) == [Hop { link: site.links[2], direction: :backward }]
}
