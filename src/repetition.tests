import ./asking { names_in }
import ./bypass { names, routes }
import ./records

test "repeat gives every round's answers, nearest first" {
  expect names("at 101 | repeat(covers)") == "104 105 106 202 107 203 204"
  expect names("at 101 | repeat(covers | covers)") == "105 107 203"
}

test "below and above follow both covers and cuts, across equal layers" {
  expect names("at 103 | below") == "105 106 202 107 203 204"
  expect names("at 202 | above") == "105 100 103 104 102 101"
  expect routes("at 203 | below") == ["203 204", "203 204 205"]
}

test "max limits the rounds of each walker" {
  expect names("at 101 | repeat(covers) max 2") == "104 105"
  expect names("at 101, 104 | repeat(covers) max 2") == "104 105 106 202"
}

test "a loop doesn't trap a walker" {
  dig = records.read(
    "layer a x\nlayer b x\nlayer c x\nlayer d x\na covers b\nb cuts c\nc covers a, d"
  )
  walk = each(
    "below",
    "repeat(below)",
    "repeat(repeat(either(covers, cuts)) max 2)",
    "repeat(either(covers, cuts)) max 9223372036854775807",
  )
  expect names_in(dig, "at a | {walk}") == "b c a d"
}

test "nor does a walk that goes nowhere, or back and forth" {
  expect names("at 107 | repeat(maybe(covers))") == "107"
  expect names("at 203 | repeat(covers | covered_by)") == "203"
}

test "2^100 routes through diamonds don't multiply the work" {
  var text = "layer t100 x\nfind f coin in t100\n"
  for n in 0..100 {
    text.add("layer t{n} x\nlayer l{n} x\nlayer r{n} x\nt{n} covers l{n}, r{n}\n")
    text.add("l{n} covers t{n + 1}\nr{n} cuts t{n + 1}\n")
  }

  dig = records.read(text)
  expect names_in(dig, "at t0 | below | finds") == "f"
  expect names_in(dig, "at t0{" | either(covers, cuts)".repeat(200)} | finds") == "f"
}

test "until stops each walker at the first place that meets it" {
  expect names("at 101 | repeat(covers) until kind = wall") == "104"
  expect names("at 100 | repeat(either(covers, cuts)) until kind = wall") == "104 203"
  expect names("at 104 | repeat(covers) until kind = wall") == "203"
  expect names("at 104 | repeat(covers) max 2 until kind = wall") == ""
}

test "repeats inside repeats don't multiply the work on a loop" {
  var text = ""
  for n in 0..100 { text.add("layer {n} x\n{n} covers {(n + 1) % 100}\n") }
  walk = "repeat(maybe(".repeat(20) + "below" + "))".repeat(20)
  expect names_in(records.read(text), "at 0 | {walk}").words().count() == 100
}
