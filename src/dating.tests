import ./records

// The find that dates the first layer, which is named top.
pub fn dated_by(lines: [Str]) -> Text {
  dig = records.read("layer top x\nlayer low x\ntop cuts low\n{lines.join("\n")}")
  dates = Dates(dig)
  dig.name((dates.of(0) else return "nothing").find)
}

test "the latest first year decides, and not the latest last year" {
  expect dated_by(["find a x in top year=100..900", "find b x in low year=101"]) == "b"
  expect dated_by(["find a x in top year=-9", "find b x in low year=-10..50"]) == "a"
  expect dated_by([
    "find a x in top year=99999999999999999998",
    "find b x in low year=99999999999999999999",
  ]) == "b"
}

test "of finds that tie, the first in the records is named" {
  expect dated_by(["find b x in low year=7..8", "find a x in top year=7..9"]) == "b"
  expect dated_by(["find a x in top year=7", "find b x in low year=7"]) == "a"
}

test "neither a layer's year nor a find from above dates a place" {
  expect dated_by(["layer same x year=5", "same equals top", "find a x in low"]) == "nothing"
  expect dated_by(["layer high x", "high covers top", "find a x in high year=5"]) == "nothing"
}
