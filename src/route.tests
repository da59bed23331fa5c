import ./records

const sample = """
  layer wall wall
  layer a floor
  layer b floor
  layer c floor
  layer sand natural
  layer clay natural
  wall covers a
  a equals b
  c equals b
  c covers sand, clay
  a cuts clay
  """

fn start_at(dig: Frozen<Site>, name: Str) -> Route {
  Route(dig, dig.id_of(name) else panic("the sample has no {name}"))
}

// The names of the layers and finds on a route.
pub fn stops(route: Route) -> Text {
  route.moves().map(move => route.site.name(move.end())).join(" ")
}

test "a route crosses equal layers by recorded links, and by as few as it can" {
  dig = records.read(sample)
  expect start_at(dig, "wall").follow(downward).map(stops) == ["wall a"]
  expect start_at(dig, "a").follow(downward).map(stops) == ["a b c sand", "a clay"]
  expect start_at(dig, "c").follow(downward).map(stops) == ["c sand", "c clay"]
  expect start_at(dig, "sand").follow(downward).is_empty()
}

test "a route only follows the ways that it's given" {
  dig = records.read(sample)
  clay = start_at(dig, "clay")
  expect clay.follow([Way { relation: :cuts, direction: :backward }]).map(stops) == ["clay a"]
  expect clay.follow([Way { relation: :covers, direction: :backward }]).map(stops) == ["clay c"]
}

test "a very long route can be listed and dropped" {
  dig = records.read("layer a fill\na covers a")
  var route = start_at(dig, "a")
  for _ in 0..1_000_000 { route = route.follow(downward)[0] }
  expect route.moves().size == 1_000_001
}

test "a detour only fits a route that would have made the same moves" {
  dig = records.read(sample)
  floor = start_at(dig, "a").place()
  from_a = start_at(dig, "a").follow(downward)[1]
  detour = try (try from_a.back_to(floor)).detour_since(from_a)

  from_wall = start_at(dig, "wall").follow(downward)[0].follow(downward)[1]
  expect from_wall.with_detour(detour).map(stops) == "wall a clay a"

  // This one came to the clay from c, so that's where it would go back to.
  expect start_at(dig, "c").follow(downward)[1].with_detour(detour) is none
  expect start_at(dig, "a").with_detour(detour) is none

  // And this one has been in a, but was last in c.
  by_way_of_c = start_at(dig, "a").follow([Way { relation: :covers, direction: :forward }])[1]
  expect stops(by_way_of_c) == "a b c clay" and by_way_of_c.with_detour(detour) is none
}

test "a route with very many detours can be listed and dropped" {
  var route = start_at(records.read("layer a fill\na covers a"), "a")
  detour = try route.follow(downward)[0].detour_since(route)
  for _ in 0..1_000_000 { route = try route.with_detour(detour) }
  expect route.moves().size == 1_000_001
}
