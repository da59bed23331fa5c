import ./asking { names_in }

fn complaints(lines: [Str]) -> List<Text> {
  _ = read(lines.join("\n")) catch bad {
    return bad.problems.map(problem => "{problem.line}: {problem.message}")
  }

  []
}

test "links keep their lines, and may come before their layers" {
  dig = read("b covers a, b\r\n\r\nlayer a fill\nfind f coin in a\nlayer b wall")
  expect dig.items.map(item => item.name) == ["a", "f", "b"]
  expect dig.links == [
    Link { subject: 2, relation: :covers, object: 0, line: 1 },
    Link { subject: 2, relation: :covers, object: 2, line: 1 },
    Link { subject: 0, relation: :holds, object: 1, line: 4 },
  ]
}

test "empty records are a site with nothing in it" { expect read("").items.is_empty() }

test "a find that's entered under two equal layers is one find" {
  dig = read("layer a fill\nlayer b fill\nfind f coin in a\nfind f Coin in b\na equals b")
  expect dig.places(:find).size == 1
}

test "a find can't be in two places, or have two descriptions" {
  expect complaints(["layer a fill", "layer b fill", "find f coin in a", "find f coin in b"])
    == ["4: find f is already in a, which doesn't equal b"]
  again = each("find f coin in a", "find f coin in a year=2", "find f pot in a year=1")
  expect complaints(["layer a fill", "find f coin in a year=1", again])
    == ["3: find f was already entered with other details"]
}

test "every wrong name is reported, in order" {
  expect complaints([
    "x covers y, a", "layer a fill", "layer a wall", "find f pot in z", "a cuts f",
  ])
    == [
      "1: there is no layer x",
      "1: there is no layer y",
      "3: there is already a layer a",
      "4: there is no layer z",
      "5: there is no layer f",
    ]
  expect complaints(["layer a fill", "find a pot in a"]) == ["2: there is already a layer a"]
}

test "a malformed layer isn't also reported as missing" {
  expect complaints(["layer a", "a covers a", "find"])
    == ["1: expected the layer's kind at the end", "3: expected the find's name at the end"]
}

test "a number and quoted text aren't the same detail" {
  expect complaints(["layer a x", `find f coin in a grams="12.5"`, "find f coin in a grams=12.5"])
    == ["3: find f was already entered with other details"]
}

const weights: List<Text> = ["2", "2.0", "3", `"2"`, `"2.0"`, "heavy", "Heavy", `"heavy"`]

// Returns none if the records are refused.
fn answers_by_weight(lines: [Text]) -> List<Text>? {
  dig = read("layer a x\nlayer b x\na equals b\n{lines.join("\n")}") catch _ { return none }
  steps = ["highest grams", "where grams > 1", "where grams = 2", "where grams = heavy"]
  steps.map(step => names_in(dig, "all finds | {step}") catch _ { "refused" })
}

test "it makes no difference which of a find's two entries comes first" {
  for one in weights {
    for other in weights {
      entries = ["find f coin in a grams={one}", "find f coin in b grams={other}"]
      expect answers_by_weight(entries) == answers_by_weight(entries.reversed())
      if one == other { expect answers_by_weight(entries) is not none }
    }
  }
}

test "a find's two entries agree only if both ends of their years do" {
  first = "layer a x\nfind f coin in a year=330..335"
  other = each("330..337", "329..335", "330", "335", "331..334")
  expect complaints([first, "find f coin in a year={other}"])
    == ["3: find f was already entered with other details"]
  expect complaints([first, "find f coin in a year=0330..335"]).is_empty()
  expect complaints(["layer a x", "find f coin in a year=7", "find f coin in a year=7..7"])
    .is_empty()
}
