import server/scenarios { CommandResult }
import ./main { run_dig }

pub fn complaint(line: Str) -> Text {
  _ = parse(line) catch mistake { return mistake.message }
  "accepted"
}

test "each kind of line is read" {
  expect parse(each("", "  ", "# a comment")) is none
  expect parse("104 cuts 106, A.7  # seen in section") == :links("104", :cuts, ["106", "A.7"])

  some(:layer(wall)) = parse(`layer 104 wall Note="row #2"`) else panic("not a layer")
  expect wall.name == "104"
  expect wall.details
    == Map.of_pairs([("kind", Value.bare("wall")), ("note", Value.quoted("row #2"))])

  some(:find(coin, layer)) = parse("find C1 coin in 106 year=-44") else panic("not a find")
  expect coin.name == "C1" and layer == "106"
  expect coin.details.get("year") == Value.bare("-44")
}

test "a malformed line is explained" {
  expect complaint("layer 104") == "expected the layer's kind at the end"
  expect complaint("layer find fill") == "a layer can't be named `find`"
  expect complaint("layer 104 wall kind=floor") == "`kind` is given twice"
  expect complaint("find C1 coin 106") == "expected `in`, but found `106`"
  expect complaint("104 abuts 105") == "expected `covers`, `cuts` or `equals`, but found `abuts`"
  expect complaint("104 covers 105 covers 106") == "expected `,`, but found `covers`"
  expect complaint("104 covers 105,") == "expected a layer's name at the end"
}

test "a character that can't be seen is pointed out" {
  expect complaint("find C1 coin\u{200b} in 106") == "expected `in`, but found the character U+200B"
  expect complaint("find C1 coin in 106 \u{feff}year=335")
    == "expected the name of a detail, but found the character U+FEFF"
  expect complaint("find C1 co\u{ad}in in 106") == "expected `in`, but found the character U+00AD"
  expect complaint("find C1 coin\u{a0}in 106") == "expected `in`, but found the character U+00A0"
}

test "a number in quotes is text, and neither a spaced # nor a misspelt name is noticed"
    with scenarios {
  site = """
    layer 1 fill bag="2"
    layer 2 fill bag=2.0
    layer 3 fill bag="2.0"
    find A coin in 1 ref=RIC # 12 year=335
    find B coin in 1 yaer=335
    find C coin in 1 year=100
    """
  script = """
    ask "Bag 2" all layers | where bag = 2
    ask "Undated" all finds | where not year
    """
  stdout = """
    == Bag 2
    1 fill (bag="2")
        start at 1
    2 fill (bag=2.0)
        start at 2
    Total: 2 places

    == Undated
    A coin (ref=RIC)
        start at A
    B coin (yaer=335)
        start at B
    Total: 2 finds

    """
  expect run_dig("run site script", site, script) == CommandResult { stdout }
}
