import server/scenarios { CommandResult }
import ./asking { names_in }
import ./dating { dated_by }
import ./main { run_dig }
import ./records { BadRecords }

test "only a find whose intrusive equals yes is passed over" {
  fell_in = each("intrusive=yes", "Intrusive=YES", `intrusive="Yes"`)
  expect dated_by(["find a x in top year=5 {fell_in}"]) == "nothing"
  expect dated_by(["find a x in top year=5 intrusive=no"]) == "a"
  expect dated_by(["find a x in top year=5 intrusive={each("y", "1")}"]) fails BadRecords { .. }
  expect dated_by(["layer l x intrusive=yes", "top covers l", "find a x in l year=5"]) == "a"
}

// The same, where a late coin lies in a layer between top and low that has these details.
fn dated_through(details: Str) -> Text {
  dated_by([
    "layer sett x {details}\ntop covers sett\nsett covers low",
    "find late x in sett year=1971\nfind early x in low year=330",
  ])
}

test "only the finds of a layer whose disturbed equals yes are passed over" {
  expect dated_through(each("disturbed=yes", "Disturbed=YES", `disturbed="Yes"`)) == "early"
  expect dated_through("disturbed=no") == "late"
  expect dated_through("disturbed={each("y", "1")}") fails BadRecords { .. }
  expect dated_by(["find a x in top year=5 disturbed=yes"]) == "a"
}

test "it makes no difference which of equal layers has the mark, or the find" {
  marked = each("a", "b", "c")
  layers = ["a", "b", "c"].map(
    name => "layer {name} x disturbed={if name == marked { "yes" } else { "no" }}"
  )
  entries = each(["a", "a"], ["b", "b"], ["c", "c"], ["a", "c"])
    .map(layer => "find late x in {layer} year=1971")
  expect dated_by([
    layers.join("\n"),
    "a equals b\nc equals b\ntop covers a\nfind early x in low year=330",
    entries.join("\n"),
  ]) == "early"
}

test "a mark is understood just as `=` would read it, or else refused" (parts: [u8; 2]) {
  pieces = ["", "yes", "no", "YES", "No", "y", "true", "1", "ｙｅｓ", "."]
  word = parts.map(part => pieces[Int(part) % pieces.size]).join("")
  value = each(word, `"` + word + `"`, `" ` + word + `"`)
  if value.is_empty() { return }

  as_detail = records.read("layer a x note={value}")
  expected = if names_in(as_detail, "at a | where note = yes") == "a" {
    "nothing"
  } else if names_in(as_detail, "at a | where note = no") == "a" {
    "a"
  } else {
    "refused"
  }

  marked = each(
    "layer l x disturbed={value}\nfind a x in l year=5",
    "layer l x\nfind a x in l year=5 intrusive={value}",
  )
  expect (dated_by([marked, "top covers l"]) catch _ { "refused" }) == expected
}

test "a mark that's neither yes nor no is refused" with scenarios {
  site = """
    layer 1 wall
    layer 2 fill disturbed=true
    layer 3 floor
    1 covers 2
    2 covers 3
    find A coin in 2 year=1971 Intrusive=y
    find B coin in 3 year=330 intrusive=no
    """
  stderr = """
    site:2: a layer's `disturbed` has to be `yes` or `no`, but this one has disturbed=true
    site:6: a find's `intrusive` has to be `yes` or `no`, but this one has intrusive=y

    """
  expect run_dig(each("dates site", "check site", "ask site 'at 1 | dated_by'"), site)
    == CommandResult { exit_code: 2, stderr }
}

test "disturbed=no on a layer, and disturbed=yes on a find, change no date" with scenarios {
  site = """
    layer 1 dump
    layer 2 floor disturbed=no
    1 covers 2
    find F1 coin in 1 year=388 disturbed=yes
    find F2 coin in 2 year=335
    find F3 coin in 2 year=119
    """
  stdout = """
    1 dump: 388 or later, by F1
    2 floor (disturbed=no): 335 or later, by F2; residual F3
    Total: 2 places, 2 dated

    """
  expect run_dig("dates site", site) == CommandResult { stdout }
}

test "a layer's intrusive and a find's disturbed are ordinary details" with scenarios {
  site = """
    layer 1 pit intrusive=perhaps
    layer 2 fill disturbed="Yes"
    layer 3 fill disturbed=NO
    layer 4 floor
    1 cuts 2
    2 equals 3
    3 covers 4
    find A coin in 3 year=330
    find B coin in 4 year=120 disturbed=partly intrusive="no"
    """
  stdout = """
    1 pit (intrusive=perhaps): 120 or later, by B
    2 fill (disturbed="Yes") = 3 fill (disturbed=NO): 120 or later, by B; disturbed A
    4 floor: 120 or later, by B
    Total: 3 places, 3 dated

    """
  expect run_dig("dates site", site) == CommandResult { stdout }
}

test "dates lists a disturbed layer's finds, with or without a year" with scenarios {
  site = """
    layer 100 topsoil
    layer 102 fill disturbed=yes
    layer 105 floor
    100 covers 102
    102 covers 105
    find SF1 pot in 100 year=340..400
    find SF2 coin in 102 year=1971
    find SF3 coin in 102 year=119
    find SF4 bone in 102
    find SF5 coin in 105 year=330..335
    """
  stdout = """
    100 topsoil: 340 or later, by SF1
    102 fill (disturbed=yes): 330 or later, by SF5; disturbed SF2, SF3, SF4
    105 floor: 330 or later, by SF5
    Total: 3 places, 3 dated

    """
  expect run_dig("dates site", site) == CommandResult { stdout }
}

test "dates lists disturbed finds in an undated place, apart from intrusive ones" with scenarios {
  site = """
    layer 1 topsoil
    layer 2 sett disturbed=YES
    layer 3 natural disturbed=yes
    1 covers 2
    2 cuts 3
    find F9 coin in 2 year=388
    find F2 coin in 2 year=1971 intrusive=yes
    find F1 pot in 2 year=240..330
    """
  stdout = """
    1 topsoil: undated
    2 sett (disturbed=YES): undated; intrusive F2; disturbed F9, F1
    3 natural (disturbed=yes): undated
    Total: 3 places, 0 dated

    """
  expect run_dig("dates site", site) == CommandResult { stdout }
}

test "the disturbed finds come after the intrusive ones, and before doubtful" with scenarios {
  site = """
    layer 1 fill disturbed=yes
    layer 2 floor
    layer 3 pit
    1 covers 2
    2 covers 3
    3 cuts 2
    find F1 coin in 1 year=388
    find F2 coin in 1 year=1971 intrusive=yes
    find F3 coin in 3 year=119
    """
  stdout = """
    1 fill (disturbed=yes): 119 or later, by F3; intrusive F2; disturbed F1; doubtful
    2 floor: 119 or later, by F3; doubtful
    3 pit: 119 or later, by F3; doubtful
    Total: 3 places, 3 dated

    """
  stderr = """
    site: contradictory loop among 2, 3
        start at 2
        2 covers 3 (line 5)
        3 cuts 2 (line 6)

    """
  expect run_dig("dates site", site) == CommandResult { exit_code: 1, stdout, stderr }
}

test "dates lists each find of a disturbed place once, whichever layer it's in" with scenarios {
  site = """
    layer 1 fill
    layer 2 fill disturbed=yes
    layer 3 floor
    1 equals 2
    1 covers 3
    find A coin in 2 year=119
    find B coin in 1 year=1971
    find C pot in 1 year=400
    find C pot in 2 year=400
    find D coin in 3 year=330
    """
  stdout = """
    1 fill = 2 fill (disturbed=yes): 330 or later, by D; disturbed A, B, C
    3 floor: 330 or later, by D
    Total: 2 places, 2 dated

    """
  expect run_dig("dates site", site) == CommandResult { stdout }
}

const with_disturbed_fill = """
  layer 101 rubble
  layer 102 fill disturbed=yes
  layer 105 floor
  101 covers 102
  102 covers 105
  find SF2 coin in 102 year=330
  find SF3 coin in 102 year=1971
  find SF5 coin in 105 year=330..335
  find SF6 pot in 101 year=100..200
  """

test "dated_by goes through a disturbed layer, and past its finds" with scenarios {
  stdout = """
    SF5 coin (year=330..335)
        start at 101
        101 covers 102 (line 4)
        102 covers 105 (line 5)
        105 holds SF5 (line 8)
    Total: 1 find

    """
  expect run_dig("ask site 'at 101 | dated_by'", with_disturbed_fill) == CommandResult { stdout }
}

test "other steps still see the finds of a disturbed layer" with scenarios {
  stdout = """
    SF3 coin (year=1971)
        start at 101
        101 covers 102 (line 4)
        102 holds SF3 (line 7)
    Total: 1 find

    """
  expect run_dig("ask site 'at 101 | below | finds | newest'", with_disturbed_fill)
    == CommandResult { stdout }
}

test "a disturbed layer doesn't make its finds intrusive" with scenarios {
  site = """
    layer 2 sett disturbed=yes
    find F1 coin in 2 year=388
    find F2 coin in 2 year=1971 intrusive=yes
    """
  stdout = """
    F2 coin (year=1971 intrusive=yes)
        start at 2
        2 holds F2 (line 3)
    Total: 1 find

    """
  expect run_dig("ask site 'at 2 | finds | where intrusive = yes'", site)
    == CommandResult { stdout }
}
