import server/scenarios { CommandResult }
import ./main { run_dig }
import ./records
import ./small_site { Fact, layer_count }

// The layers that each tangle's example passes.
fn loops_in(links: Str) -> List<Text> {
  dig = records.read("layer a x\nlayer b x\nlayer c x\nlayer d x\n{links}")
  find_tangles(dig).map(tangle => route.stops(tangle.example))
}

test "a loop may be made of any kinds of link" {
  expect loops_in("a covers b\nb cuts c\nc covers a") == ["a b c a"]
  expect loops_in("a covers a") == ["a a"]
  expect loops_in("a equals b\nb cuts a") == ["b a b"]
  expect loops_in("a covers b\nc equals b\nc covers d\na equals d") == ["a b c d a"]
}

test "separate loops are each reported" {
  expect loops_in("a covers b\nb covers a, c\nc cuts d\nd cuts c") == ["a b a", "c d c"]
}

test "neither a diamond nor a ring of equal layers is a contradiction" {
  expect loops_in("a covers b, c\nb covers d\nc cuts d").is_empty()
  expect loops_in("a equals a, b\nb equals c\nc equals a").is_empty()
}

test "two layers share a tangle exactly if each is later than the other" (facts: List<Fact>) {
  tangles = find_tangles(records.read(small_site.write_layers(facts)))
  later = small_site.later_pairs(facts)
  for a in 0..layer_count {
    for b in 0..layer_count {
      expect tangles.count(tangle => tangle.layers.has(a) and tangle.layers.has(b))
        == Int(later.has((a, b)) and later.has((b, a)))
    }
  }
}

test "a tangle's example goes down, and comes back to where it began" (facts: List<Fact>) {
  for tangle in find_tangles(records.read(small_site.write_layers(facts))) {
    moves = tangle.example.moves()
    expect moves[0].end() == tangle.example.end()
    expect moves.all(move => tangle.layers.has(move.end()))
    expect moves[1] is :hop(hop) and hop.link.relation != :equals
    expect moves[1..].all(
      move => move is :hop(hop) and (hop.direction == :forward or hop.link.relation == :equals)
    )
  }
}

test "the check on levels refuses a link that rises, or equal layers that are apart" {
  links =
    records.read("layer a x\nlayer b x\nlayer c x\na {each("covers", "cuts")} b\nb equals c").links
  expect are_levels([1, 0, 0], links)
  expect not are_levels([0, 1, 1], links) and not are_levels([2, 1, 0], links)
}

test "check shows each separate loop, even that of one layer" with scenarios {
  site = """
    layer 1 wall
    layer 2 floor
    layer 3 floor
    layer 4 pit
    1 covers 2
    3 equals 2
    3 cuts 1
    4 cuts 4
    find C coin in 3
    """
  stdout = """
    site: contradictory loop among 1, 2, 3
        start at 1
        1 covers 2 (line 5)
        2 equals 3 (line 6)
        3 cuts 1 (line 7)
    site: contradictory loop among 4
        start at 4
        4 cuts 4 (line 8)
    4 layers in 3 places, 1 find, 2 contradictions

    """
  expect run_dig("check site", site) == CommandResult { exit_code: 1, stdout }
}
