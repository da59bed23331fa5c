import server/scenarios { CommandResult }
import ./asking { names_in }
import ./bypass { names, routes }
import ./main { run_dig }
import ./records

test "repeat gives every round's answers, nearest first" {
  expect names("at 101 | repeat(covers)") == "104 105 106 202 107 203 204"
  expect names("at 101 | repeat(covers | covers)") == "105 107 203"
}

test "below and above follow both covers and cuts, across equal layers" {
  expect names("at 103 | below") == "105 106 202 107 203 204"
  expect names("at 202 | above") == "105 100 103 104 102 101"
  expect routes("at 203 | below") == ["203 204", "203 204 205"]
}

test "max limits the rounds of each walker" {
  expect names("at 101 | repeat(covers) max 2") == "104 105"
  expect names("at 101, 104 | repeat(covers) max 2") == "104 105 106 202"
}

test "a loop doesn't trap a walker" {
  dig = records.read(
    "layer a x\nlayer b x\nlayer c x\nlayer d x\na covers b\nb cuts c\nc covers a, d"
  )
  walk = each(
    "below",
    "repeat(below)",
    "repeat(repeat(either(covers, cuts)) max 2)",
    "repeat(either(covers, cuts)) max 9223372036854775807",
  )
  expect names_in(dig, "at a | {walk}") == "b c a d"
}

test "nor does a walk that goes nowhere, or back and forth" {
  expect names("at 107 | repeat(maybe(covers))") == "107"
  expect names("at 203 | repeat(covers | covered_by)") == "203"
}

test "2^100 routes through diamonds don't multiply the work" {
  var text = "layer t100 x\nfind f coin in t100\n"
  for n in 0..100 {
    text.add("layer t{n} x\nlayer l{n} x\nlayer r{n} x\nt{n} covers l{n}, r{n}\n")
    text.add("l{n} covers t{n + 1}\nr{n} cuts t{n + 1}\n")
  }

  dig = records.read(text)
  expect names_in(dig, "at t0 | below | finds") == "f"
  expect names_in(dig, "at t0{" | either(covers, cuts)".repeat(200)} | finds") == "f"
}

test "until stops each walker at the first place that meets it" {
  expect names("at 101 | repeat(covers) until kind = wall") == "104"
  expect names("at 100 | repeat(either(covers, cuts)) until kind = wall") == "104 203"
  expect names("at 104 | repeat(covers) until kind = wall") == "203"
  expect names("at 104 | repeat(covers) max 2 until kind = wall") == ""
}

test "repeats inside repeats don't multiply the work on a loop" {
  var text = ""
  for n in 0..100 { text.add("layer {n} x\n{n} covers {(n + 1) % 100}\n") }
  walk = "repeat(maybe(".repeat(20) + "below" + "))".repeat(20)
  expect names_in(records.read(text), "at 0 | {walk}").words().count() == 100
}

pub const two_walls = """
  layer 1 topsoil
  layer 2 wall
  layer 3 pit
  layer 4 floor
  layer 5 floor
  layer 6 wall
  layer 7 natural
  1 covers 2, 3
  2 covers 4
  3 cuts 5
  4 equals 5
  5 covers 6
  6 covers 7
  find A coin in 4 year=330
  find B coin in 6 year=120
  find A coin in 5 year=330
  """

test "until and first stop at the nearest answers, and show the way there" with scenarios {
  script = """
    ask "Down to a wall" at 1 | repeat(either(covers, cuts)) until kind = wall
    ask "Nearest above" at 6 | above | first 3
    """
  stdout = """
    == Down to a wall
    2 wall
        start at 1
        1 covers 2 (line 8)
    6 wall
        start at 1
        1 covers 3 (line 8)
        3 cuts 5 (line 10)
        5 covers 6 (line 12)
    Total: 2 places

    == Nearest above
    4 floor = 5 floor
        start at 6
        6 is covered by 5 (line 12)
    2 wall
        start at 6
        6 is covered by 5 (line 12)
        5 equals 4 (line 11)
        4 is covered by 2 (line 9)
    3 pit
        start at 6
        6 is covered by 5 (line 12)
        5 is cut by 3 (line 10)
    Total: 3 places

    """
  expect run_dig("run site script", two_walls, script) == CommandResult { stdout }
}

test "walkers that go over old ground to get further show their own routes" with scenarios {
  site = """
    1 covers 2
    2 covers 3
    3 covers 4
    4 covers 5
    5 covers 6
    6 covers 7
    layer 1 fill
    layer 2 fill
    layer 3 fill
    layer 4 fill
    layer 5 fill
    layer 6 fill
    layer 7 fill
    """
  stdout = """
    2 fill
        start at 1
        1 covers 2 (line 1)
    3 fill
        start at 1
        1 covers 2 (line 1)
        2 covers 3 (line 2)
    4 fill
        start at 1
        1 covers 2 (line 1)
        2 covers 3 (line 2)
        3 covers 4 (line 3)
    5 fill
        start at 2
        2 covers 3 (line 2)
        3 covers 4 (line 3)
        4 covers 5 (line 4)
    6 fill
        start at 3
        3 covers 4 (line 3)
        4 covers 5 (line 4)
        5 covers 6 (line 5)
    Total: 5 places

    """
  expect run_dig("ask site 'at 1, 2, 3 | repeat(covers) max 3'", site) == CommandResult { stdout }
}
