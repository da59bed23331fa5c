import server/scenarios { CommandResult }
import ./bypass
import ./main { run_dig }

test "dates takes each place's date from the latest find in or below it" with scenarios {
  stdout = """
    100 topsoil (trench=A) = 200 topsoil (trench=B): 388 or later, by SF1
    101 rubble (trench=A): 388 or later, by SF1
    102 fill (trench=A): 335 or later, by SF5; residual SF2
    103 pit (trench=A): 335 or later, by SF5
    104 wall (trench=A note="flint, on a chalk footing"): 335 or later, by SF5
    105 floor (trench=A) = 201 floor (trench=B): 335 or later, by SF5
    106 dump (trench=A): 119 or later, by SF4
    107 natural (trench=A) = 205 natural (trench=B): undated
    202 hearth (trench=B): 335 or later, by SF5
    203 wall (trench=B): -20 or later, by SF6
    204 ditch (trench=B): -20 or later, by SF6
    Total: 11 places, 10 dated

    """
  expect run_dig("dates site", bypass.contents) == CommandResult { stdout }
}

test "dates counts no places, or one" with scenarios {
  expect run_dig("dates site", "") == CommandResult { stdout: "Total: 0 places, 0 dated\n" }

  site = "layer 1 fill year=900\nfind A pot in 1 year=0330..0335"
  stdout = "1 fill (year=900): 0330 or later, by A\nTotal: 1 place, 1 dated\n"
  expect run_dig("dates site", site) == CommandResult { stdout }
}

test "dates gives no table for records with a mistake" with scenarios {
  site = """
    layer 1 floor
    layer 2 floor
    1 equals 2
    find A coin in 1 year=330..335
    find A coin in 2 year=330..337
    """
  stderr = "site:5: find A was already entered with other details\n"
  expect run_dig("dates site", site) == CommandResult { exit_code: 2, stderr }
}

pub const with_leftovers = """
  layer 100 topsoil
  layer 104 wall year=100..199
  layer 105 floor
  layer 201 floor
  layer 202 hearth
  layer 106 dump
  layer 107 natural year=-9000
  100 covers 104
  104 covers 105
  105 equals 201
  201 covers 202
  105 covers 106
  106 covers 107
  find P1 pot in 100 year=270..400
  find P2 pot in 201 year=120..200
  find P2 pot in 105 year=120..200
  find P3 pot in 105 year=240..330
  find P4 pot in 105 year=329
  find C1 coin in 202 year=330..335
  find C2 coin in 105 year=330
  find C3 coin in 106 year=1971 intrusive=Yes
  find C4 coin in 106 year=-50..-20 intrusive=no
  find N1 nail in 107 intrusive=yes
  """

test "dates lists each place's residual and intrusive finds" with scenarios {
  stdout = """
    100 topsoil: 330 or later, by C1
    104 wall (year=100..199): 330 or later, by C1
    105 floor = 201 floor: 330 or later, by C1; residual P2, P4
    202 hearth: 330 or later, by C1
    106 dump: -50 or later, by C4; intrusive C3
    107 natural (year=-9000): undated; intrusive N1
    Total: 6 places, 5 dated

    """
  expect run_dig("dates site", with_leftovers) == CommandResult { stdout }
}

test "dates doubts the places that are on a loop or above one" with scenarios {
  site = """
    layer 1 topsoil
    layer 2 fill
    layer 3 pit
    layer 4 floor
    1 covers 2
    2 covers 3
    3 cuts 2
    3 cuts 4
    find A coin in 2 year=364..378
    find B pot in 3 year=150..250
    find C coin in 4 year=119
    """
  stdout = """
    1 topsoil: 364 or later, by A; doubtful
    2 fill: 364 or later, by A; doubtful
    3 pit: 364 or later, by A; residual B; doubtful
    4 floor: 119 or later, by C
    Total: 4 places, 4 dated

    """
  stderr = """
    site: contradictory loop among 2, 3
        start at 2
        2 covers 3 (line 6)
        3 cuts 2 (line 7)

    """
  expect run_dig("dates site", site) == CommandResult { exit_code: 1, stdout, stderr }
}

const trench: [u8] = embed "../examples/trench.dig"

test "the table in README.md is that of its records" with scenarios {
  stdout = """
    101 rubble: 330 or later, by SF5; residual SF1
    102 fill (disturbed=yes): 330 or later, by SF5; disturbed SF2, SF3
    103 pit: 330 or later, by SF5; intrusive SF4
    104 wall (note="flint, on chalk"): 330 or later, by SF5
    105 floor (depth=1.25) = 201 floor: 330 or later, by SF5
    107 natural: undated
    Total: 6 places, 5 dated

    """
  expect run_dig("dates site", trench) == CommandResult { stdout }
}
