import server/scenarios { CommandResult }
import ./asking { names_in }
import ./bypass { names, routes }
import ./date_table { with_leftovers }
import ./main { run_dig }
import ./records

test "a place leads down to the find that dates it" {
  expect routes("at 103 | dated_by") == ["103 105 201 202 SF5"]
  expect routes("at 101 | dated_by") == ["101 SF1"]
}

test "a find and an undated place lead nowhere" {
  expect names("at {each("SF5", "SF3", "107")} | dated_by") == ""
}

const tied = """
  layer top x
  layer left x
  layer right x
  layer bottom x
  top covers left, right
  left covers bottom
  find deep x in bottom year=5..6
  find east x in right year=5
  find older x in top year=4..9
  find own x in top year=5..7
  find fallen x in left year=5 intrusive=yes
  find west x in left year=5
  """

test "finds that tie come in the order of the records, however deep they lie" {
  dig = records.read(tied + each("", "\nbottom cuts left"))
  expect names_in(dig, "at top | dated_by") == "deep east own west"
  expect names_in(dig, "at left | dated_by") == "deep west"
  expect names_in(dig, "at left, top, right | dated_by") == "deep west east own"
  expect names_in(dig, "at left, right | remember @p | dated_by | back @p") == "left right"
}

test "the search stops at the find that's wanted" {
  dig = records.read(
    "layer a x\nlayer b x\nlayer c x\na covers b\nb covers c\n"
      + "find f x in a year=1\nfind g x in b year=1\nfind h x in c year=1"
  )
  dates = Dates(dig)
  var descent = Descent()
  descent.feed(dates, Walker(dig, 0))
  for (find, next_layer) in [("f", "b"), ("g", "c")] {
    expect dig.name((try descent.next(dates)).route.end()) == find
    expect descent.waiting.map(lower => dig.name(lower.route.end())) == [next_layer]
  }
}

test "a disturbed find isn't given, even if it ties with the one that is" {
  dig = records.read(tied.replace("layer left x", "layer left x disturbed=yes"))
  expect names_in(dig, "at top | dated_by") == "deep east own"
  expect names_in(dig, "at left | dated_by") == "deep"
}

test "dated_by shows the way to each find that gives a date" with scenarios {
  script = """
    ask "Walls that we thought were older"
      all layers | where kind = wall | remember @wall
      | dated_by | where year > @wall.year
    ask "The dump" at 106 | dated_by
    ask "Its newest find" at 106 | finds | newest
    ask "The natural" at 107 | dated_by
    """
  stdout = """
    == Walls that we thought were older
    C1 coin (year=330..335), @wall is 104
        start at 104
        104 covers 105 (line 9)
        105 equals 201 (line 10)
        201 covers 202 (line 11)
        202 holds C1 (line 19)
    C2 coin (year=330), @wall is 104
        start at 104
        104 covers 105 (line 9)
        105 holds C2 (line 20)
    Total: 2 finds

    == The dump
    C4 coin (year=-50..-20 intrusive=no)
        start at 106
        106 holds C4 (line 22)
    Total: 1 find

    == Its newest find
    C3 coin (year=1971 intrusive=Yes)
        start at 106
        106 holds C3 (line 21)
    Total: 1 find

    == The natural
    No answers

    """
  expect run_dig("run site script", with_leftovers, script) == CommandResult { stdout }
}
