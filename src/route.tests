import ./records

const sample = """
  layer wall wall
  layer a floor
  layer b floor
  layer c floor
  layer sand natural
  layer clay natural
  wall covers a
  a equals b
  c equals b
  c covers sand, clay
  a cuts clay
  """

fn start_at(dig: Frozen<Site>, name: Str) -> Route {
  Route(dig, dig.id_of(name) else panic("the sample has no {name}"))
}

fn stops(route: Route) -> Text {
  route.moves().map(move => route.site.name(move.end())).join(" ")
}

test "a route crosses equal layers by recorded links, and by as few as it can" {
  dig = records.read(sample)
  expect start_at(dig, "wall").follow(downward).map(stops) == ["wall a"]
  expect start_at(dig, "a").follow(downward).map(stops) == ["a b c sand", "a clay"]
  expect start_at(dig, "c").follow(downward).map(stops) == ["c sand", "c clay"]
  expect start_at(dig, "sand").follow(downward).is_empty()
}

test "a route only follows the ways that it's given" {
  dig = records.read(sample)
  clay = start_at(dig, "clay")
  expect clay.follow([Way { relation: :cuts, direction: :backward }]).map(stops) == ["clay a"]
  expect clay.follow([Way { relation: :covers, direction: :backward }]).map(stops) == ["clay c"]
}

test "a very long route can be listed and dropped" {
  dig = records.read("layer a fill\na covers a")
  var route = start_at(dig, "a")
  for _ in 0..1_000_000 { route = route.follow(downward)[0] }
  expect route.moves().size == 1_000_001
}
