import ./asking { names_in }
import ./records { BadRecords }

// The find that dates the first layer, which is named top.
fn dated_by(lines: [Str]) -> Text {
  dig = records.read("layer top x\nlayer low x\ntop cuts low\n{lines.join("\n")}")
  dates = Dates(dig)
  dig.name((dates.of(0) else return "nothing").find)
}

test "the latest first year decides, and not the latest last year" {
  expect dated_by(["find a x in top year=100..900", "find b x in low year=101"]) == "b"
  expect dated_by(["find a x in top year=-9", "find b x in low year=-10..50"]) == "a"
  expect dated_by([
    "find a x in top year=99999999999999999998",
    "find b x in low year=99999999999999999999",
  ]) == "b"
}

test "of finds that tie, the first in the records is named" {
  expect dated_by(["find b x in low year=7..8", "find a x in top year=7..9"]) == "b"
  expect dated_by(["find a x in top year=7", "find b x in low year=7"]) == "a"
}

test "neither a layer's year nor a find from above dates a place" {
  expect dated_by(["layer same x year=5", "same equals top", "find a x in low"]) == "nothing"
  expect dated_by(["layer high x", "high covers top", "find a x in high year=5"]) == "nothing"
}

test "only a find whose intrusive equals yes is passed over" {
  fell_in = each("intrusive=yes", "Intrusive=YES", `intrusive="Yes"`)
  expect dated_by(["find a x in top year=5 {fell_in}"]) == "nothing"
  expect dated_by(["find a x in top year=5 intrusive=no"]) == "a"
  expect dated_by(["find a x in top year=5 intrusive={each("y", "1")}"]) fails BadRecords { .. }
  expect dated_by(["layer l x intrusive=yes", "top covers l", "find a x in l year=5"]) == "a"
}

// The same, where a late coin lies in a layer between top and low that has these details.
fn dated_through(details: Str) -> Text {
  dated_by([
    "layer sett x {details}\ntop covers sett\nsett covers low",
    "find late x in sett year=1971\nfind early x in low year=330",
  ])
}

test "only the finds of a layer whose disturbed equals yes are passed over" {
  expect dated_through(each("disturbed=yes", "Disturbed=YES", `disturbed="Yes"`)) == "early"
  expect dated_through("disturbed=no") == "late"
  expect dated_through("disturbed={each("y", "1")}") fails BadRecords { .. }
  expect dated_by(["find a x in top year=5 disturbed=yes"]) == "a"
}

test "it makes no difference which of equal layers has the mark, or the find" {
  marked = each("a", "b", "c")
  layers = ["a", "b", "c"].map(
    name => "layer {name} x disturbed={if name == marked { "yes" } else { "no" }}"
  )
  entries = each(["a", "a"], ["b", "b"], ["c", "c"], ["a", "c"])
    .map(layer => "find late x in {layer} year=1971")
  expect dated_by([
    layers.join("\n"),
    "a equals b\nc equals b\ntop covers a\nfind early x in low year=330",
    entries.join("\n"),
  ]) == "early"
}

test "a mark is understood just as `=` would read it, or else refused" (parts: [u8; 2]) {
  pieces = ["", "yes", "no", "YES", "No", "y", "true", "1", "ｙｅｓ", "."]
  word = parts.map(part => pieces[Int(part) % pieces.size]).join("")
  value = each(word, `"` + word + `"`, `" ` + word + `"`)
  if value.is_empty() { return }

  as_detail = records.read("layer a x note={value}")
  expected = if names_in(as_detail, "at a | where note = yes") == "a" {
    "nothing"
  } else if names_in(as_detail, "at a | where note = no") == "a" {
    "a"
  } else {
    "refused"
  }

  marked = each(
    "layer l x disturbed={value}\nfind a x in l year=5",
    "layer l x\nfind a x in l year=5 intrusive={value}",
  )
  expect (dated_by([marked, "top covers l"]) catch _ { "refused" }) == expected
}
