import ./asking { names_in }
import ./bypass { names, routes }
import ./records
import ./words { Mistake }

test "numbers are compared by their amounts" {
  expect names("all finds | where year < 270") == "SF4 SF6"
  expect names("all finds | where year <= 270") == "SF2 SF4 SF6"
  expect names("all finds | where year > 335") == "SF1"
  expect names("all finds | where year>=335") == "SF1 SF5"
  expect names("all finds | where grams = 12.50") == "SF3"
}

test "text can match, but has no order" {
  expect names(`all finds | where ruler = "constantine i"`) == "SF5"
  expect names("all finds | where ruler {each("<", "<=", ">", ">=")} 5") fails Mistake {
    offset: 18,
    ..,
  }
}

test "a missing detail equals nothing" {
  expect names("all finds | where not year") == "SF3"
  expect names("at SF1, SF3, SF4 | where year != 388") == "SF3 SF4"
}

test "a place meets a condition if any of its layers does" {
  expect names("all layers | where trench = A and trench = B") == "100 105 107"
  expect names("all layers | where trench != A") == "202 203 204"
  expect names("at 104 | below | where at 201") == "105"
}

test "not binds most tightly, and or least" {
  expect names("all layers | where kind = pit or kind = wall and trench = B") == "103 203"
  expect names("all layers | where (kind = pit or kind = wall) and trench = B") == "203"
  expect names("all layers | where not trench = B and kind = wall") == "104"
}

test "has keeps a walker where it is, if a nested walk finds something" {
  expect names("all layers | where has(finds | where year > 300)") == "101 202"
  expect names("all layers | where not has(above)") == "100"
  expect names("all layers | where has(covers | where has(finds | where kind = brooch))")
    == "100 104"
}

test "the nested walks that let a walker pass are part of its route" {
  expect routes("at 104 | where has(covers | finds) | covered_by") == ["104 105 SF3 104 101"]
  expect routes("at 104 | where has(covers) and has(covered_by)") == ["104 105 104 101 104"]
  expect routes("at 104 | where has(covers) and has(cuts) or not has(finds)") == ["104"]
}

test "filters inside filters don't multiply the work" {
  var text = "layer 60 natural\n"
  for n in 0..60 { text.add("layer {n} fill\n{n} covers {n + 1}\n") }
  dig = records.read(text)

  nested = "where has(below | ".repeat(12) + "where kind = gold" + ")".repeat(12)
  expect names_in(dig, "all layers | {nested}") == ""

  // Every layer below is the natural, or has only such layers below it, and so on.
  for_all =
    "not has(below | where not (kind = natural or ".repeat(12) + "has(below)" + "))".repeat(12)
  expect names_in(dig, "at 0 | where {for_all}") == "0"
}

test "nor do filters that succeed inside walks that rank" {
  var text = "layer 40 natural year=0\n"
  for n in 0..40 {
    text.add(
      "layer {n} fill year={40 - n}\nlayer {n}b fill\n{n} equals {n}b\n{n}b covers {n + 1}\n"
    )
    if n >= 2 { text.add("{n - 2} cuts {n}b\n") }
  }

  ending = each("newest", "newest | back @top")
  nested = "where has(below | ".repeat(10) + "where year" + " | {ending})".repeat(10)
  expect names_in(records.read(text), "at 0 | remember @top | {nested}") == "0"
}

test "nor do filters that succeed without moving" {
  // Each level sends two walkers into the next, and they become the same there.
  split = "either(remember @a, remember @b)"
  merge = "remember @a | remember @b | forget @a | forget @b"
  nested = "{split} | where has({merge} | ".repeat(40) + "newest" + ") | newest".repeat(40)
  expect routes("at SF1 | {nested}") == ["SF1", "SF1"]
}

test "a verdict is only reused for the same walk and the same memory" {
  expect names("at 104 | where has(cuts) or has(covers)") == "104"
  expect names("at 104 | where has(covers) and not has(cuts)") == "104"
  expect names("at 103, 104 | remember @p | below | where has(covered_by | where at @p) | back @p")
    == "104"
}

// Each of these remembers something under the name N, and then asks of every lower layer whether
// the walk W, which doesn't use that name, finds anything.
const remembering_wrappers: List<Text> = [
  "remember @N | below | where has(W)",
  "remember @N | below | where has(W) and not at @N",
  "remember @N | below | where not (at @N or not has(W))",
  "remember @N | repeat(covers) until has(W) | back @N",
  "each(remember @N | below) | where has(W) | forget @N",
]

test "nor do names that a filter makes no use of" (choices: [u8; 8]) {
  var text = "layer 40 natural\n"
  for n in 0..40 { text.add("layer {n} fill\n{n} covers {n + 1}\n") }

  var walk = "where kind = {each("gold", "natural")}"
  is_met = walk.ends_with("natural")
  for level, choice in choices {
    wrapper = remembering_wrappers[Int(choice) % remembering_wrappers.size]
    walk = wrapper.replace("N", "n{level}").replace("W", walk)
  }

  expect names_in(records.read(text), "at 0 | where has({walk})") == if is_met { "0" } else { "" }
}

test "a name that a filter only overwrites can still change its verdict" {
  // The first two scouts go on as one, and leave room for the third, only if @p was 104 already.
  arrivals = "at 101 | either(remember @p | covers, covers | remember @p)"
  scouts = "either(maybe(remember @p), covers) | first 2 | where at 105"
  expect names("{arrivals} | where has({scouts}) | back @p") == "104"
}
