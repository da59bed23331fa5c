import ./asking { names_in }
import ./bypass { names, routes }
import ./parser
import ./records

// All the answers that a planned walk gives these walkers.
pub fn gather(walk: Walk, starts: [Walker], edit cache: Cache) -> List<Walker> {
  var answers = Flow(walk, starts)
  answers.rest(edit cache)
}

test "each sort of link is followed both ways" {
  expect names("at 101 | covers") == "104" and names("at 104 | covered_by") == "101"
  expect names("at 103 | cuts") == "105" and names("at 105 | cut_by") == "103"
  expect names("at 106 | finds") == "SF4" and names("at SF4 | found_in") == "106"
  expect names("at 103 | covers") == "" and names("at SF4 | finds") == ""
}

test "equal layers act as one place" {
  expect names("at {each("105", "201")} | covers") == "106 202"
  expect names("at 201, 105, 201") == "105"
  expect routes("at 104 | covers | covers | finds") == ["104 105 106 SF4", "104 105 201 202 SF5"]
}

test "a find that several routes lead to is given once" {
  expect names("at 105 | finds") == "SF3"
  expect names("at 104, 200 | covers | finds") == "SF3 SF1 SF2"
  expect names("all layers | finds") == names("all finds")
}

test "first counts different answers" {
  expect names("at 104, 200 | covers | first 2") == "105 101"
  expect names("at 104 | covers | first 9") == "105"
}

test "a walker only sets out when it's needed" {
  dig = bypass.load()
  var lazy = answers(dig, parser.parse_question(dig, "at 100, 101, 102 | covers | first 2"))
  expect lazy.flow.starts.size == 3
  expect lazy.next() is not none
  expect lazy.next() is not none
  expect lazy.next() is none
  expect lazy.flow.starts.size == 2
}

test "a walker takes every branch, and those that meet go on as one" {
  expect names("at 105 | either(cut_by, covered_by, finds)") == "103 100 104 SF3"
  expect names("at 103, 104 | either(covers, cuts)") == "105"
  expect names("at 104 | maybe(covers | covers)") == "104 106 202"
}

test "a nested walk starts afresh for each walker" {
  expect names("at 100, 105 | each(covers | first 1)") == "101 106"
  expect names("at 100, 105 | covers | first 1") == "101"
}

// On a loop, each of these leads from any layer to just the newest, if the walk W does.
const choosing_wrappers: List<Text> = [
  "below | each(W) | newest",
  "above | maybe(W) | newest",
  "below | either(W, cuts) | first 2",
  "below | repeat(W) | oldest",
  "below | repeat(W) max 2 | highest year",
  "below | each(W) | where has(covers) | first 2",
]

test "walks that choose inside others don't multiply the work" (choices: [u8; 8]) {
  var text = ""
  for n in 0..20 {
    text.add("layer {n} fill year={n}\n{n} covers {(n + 1) % 20}\n")
  }

  var walk = "below | newest"
  for choice in choices {
    walk = choosing_wrappers[Int(choice) % choosing_wrappers.size].replace("W", walk)
  }

  expect names_in(records.read(text), "at 0, 1 | remember @start | each({walk})") == "19 19"
}
