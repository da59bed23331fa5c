import ./messages { how_to_write_a_year, no_point_in_a_year }

fn complaint(line: Str) -> Text {
  _ = parse(line) catch mistake { return mistake.message }
  "accepted"
}

test "each kind of line is read" {
  expect parse(each("", "  ", "# a comment")) is none
  expect parse("104 cuts 106, A.7  # seen in section") == :links("104", :cuts, ["106", "A.7"])

  some(:layer(wall)) = parse(`layer 104 wall Note="row #2"`) else panic("not a layer")
  expect wall.name == "104"
  expect wall.details
    == Map.of_pairs([("kind", Value.bare("wall")), ("note", Value.quoted("row #2"))])

  some(:find(coin, layer)) = parse("find C1 coin in 106 year=-44") else panic("not a find")
  expect coin.name == "C1" and layer == "106"
  expect coin.details.get("year") == Value.bare("-44")
}

test "a malformed line is explained" {
  expect complaint("layer 104") == "expected the layer's kind at the end"
  expect complaint("layer find fill") == "a layer can't be named `find`"
  expect complaint("layer 104 wall kind=floor") == "`kind` is given twice"
  expect complaint("find C1 coin 106") == "expected `in`, but found `106`"
  expect complaint("104 abuts 105") == "expected `covers`, `cuts` or `equals`, but found `abuts`"
  expect complaint("104 covers 105 covers 106") == "expected `,`, but found `covers`"
  expect complaint("104 covers 105,") == "expected a layer's name at the end"
}

test "a year that can't be compared is refused" {
  expect complaint("find C1 coin in 106 year={each("330-335", "c.330", `"335"`)}")
    == how_to_write_a_year
  expect complaint("find C1 coin in 106 year=3.5") == no_point_in_a_year
}

test "a range needs two whole years, in order" {
  range = each(
    "335..330",
    "-20..-50",
    "330..",
    "..335",
    "..",
    "330.0..335",
    "330..335.5",
    "1...3",
    "1..2..3",
    `"330..335"`,
  )
  expect complaint("{each("layer 106 dump", "find C1 coin in 106")} year={range}")
    == how_to_write_a_year
}

test "a range may be one year long, or cross into AD, or be of any length" {
  range = each("330..330", "-50..-20", "-19..43", "9..10", "0..-0", "1..99999999999999999999")
  expect complaint("{each("layer 106 dump", "find C1 coin in 106")} year={range}") == "accepted"
}

test "a # in the middle of a value doesn't hide the year" {
  expect complaint("find C1 coin in 106 ref=RIC#12 year=335") == messages.how_to_write_a_comment
}

// A line with a slip in it may be refused, but mustn't be accepted without some of its details.
test "a stray character inside a word never costs a find its details" {
  line = "find C1 coin in 106 ref=RIC12 year=335 grams=2"
  for at in 1..line.size {
    if line[at - 1] == ' ' or line[at] == ' ' { continue }
    for byte in u8(33)..127 {
      parsed = parse("{line[..at]}{Char(byte)}{line[at..]}") catch _ { continue }
      expect parsed is :find(coin, _) and coin.details.size == 4
    }
  }
}

test "a character that can't be seen is pointed out" {
  expect complaint("find C1 coin\u{200b} in 106") == "expected `in`, but found the character U+200B"
  expect complaint("find C1 coin in 106 \u{feff}year=335")
    == "expected the name of a detail, but found the character U+FEFF"
  expect complaint("find C1 co\u{ad}in in 106") == "expected `in`, but found the character U+00AD"
  expect complaint("find C1 coin\u{a0}in 106") == "expected `in`, but found the character U+00A0"
}

test "wherever a # is put, it's part of a value, a plain comment or a mistake" {
  line = each(
    `find C1 "a coin" in 106 ref="RIC ""12""" note="" year=335`,
    "layer 104\twall depth = 1.5 disturbed=yes ",
    "104 covers 105, 106 , 107",
  )
  inserted = each("#", " #", "# ", " # ", "\t#\t", " ## ", " #12 ", " #\u{a0}", "\u{c}# ")
  for at in 1..=line.size {
    written = "{line[..at]}{inserted}{line[at..]}"
    (before, after) = written.replace("\t", " ").cut('#')
    outcome = complaint(written)
    if before.count(`"`) % 2 == 1 {
      expect outcome == "accepted"
    } else if before.ends_with(" ") and "{try after} ".starts_with(" ") {
      expect outcome == complaint(before)
      if outcome == "accepted" { expect parse(written) == parse(before) }
    } else {
      expect outcome == messages.how_to_write_a_comment
    }
  }
}
