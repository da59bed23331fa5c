import server/scenarios { CommandResult }
import ./bypass
import ./entry
import ./main { run_dig }
import ./messages
import ./parser

test "a # in the middle of a value doesn't hide the year" {
  expect entry.complaint("find C1 coin in 106 ref=RIC#12 year=335")
    == messages.how_to_write_a_comment
}

test "a catalogue number doesn't hide a year" with scenarios {
  ref = each("RIC #12", `"RIC"#12`, `"RIC"# 12`)
  site = "layer 1 fill\nfind A coin in 1 ref={ref} year=335\nfind B coin in 1 year=100"
  expect run_dig(each("ask site 'at 1 | finds | newest'", "dates site"), site)
    == CommandResult { exit_code: 2, stderr: "site:2: {messages.how_to_write_a_comment}\n" }
}

test "a line that's only a comment, or a script's comment, needs no spaces" with scenarios {
  site = "#Trench A\n  #north end\nlayer 1 fill phase=1..2 #\n"
    + "layer 2 floor phase=1\t#\tsee plan #4\n1 covers 2 # seen in section\n"
    + "find A coin in 1 ref=\"RIC #12\" year=335 # checked\nfind B coin in 1 year=100\n"
  script = """
    ask "Phase" all layers | where phase = "1..2" #as text
    ask "Late" all finds | where year = 330..340
    """
  stdout = """
    == Phase
    1 fill (phase=1..2)
        start at 1
    Total: 1 place

    == Late
    A coin (ref="RIC #12" year=335)
        start at A
    Total: 1 find

    """
  expect run_dig("run site script", site, script) == CommandResult { stdout }
}

test "wherever a # is put, it's part of a value, a plain comment or a mistake" {
  line = each(
    `find C1 "a coin" in 106 ref="RIC ""12""" note="" year=335`,
    "layer 104\twall depth = 1.5 disturbed=yes ",
    "104 covers 105, 106 , 107",
  )
  inserted = each("#", " #", "# ", " # ", "\t#\t", " ## ", " #12 ", " #\u{a0}", "\u{c}# ")
  for at in 1..=line.size {
    written = "{line[..at]}{inserted}{line[at..]}"
    (before, after) = written.replace("\t", " ").cut('#')
    outcome = entry.complaint(written)
    if before.count(`"`) % 2 == 1 {
      expect outcome == "accepted"
    } else if before.ends_with(" ") and "{try after} ".starts_with(" ") {
      expect outcome == entry.complaint(before)
      if outcome == "accepted" { expect entry.parse(written) == entry.parse(before) }
    } else {
      expect outcome == messages.how_to_write_a_comment
    }
  }
}

// A line with a slip in it may be refused, but mustn't be accepted without some of its details.
test "a stray character inside a word never costs a find its details" {
  line = "find C1 coin in 106 ref=RIC12 year=335 grams=2"
  for at in 1..line.size {
    if line[at - 1] == ' ' or line[at] == ' ' { continue }
    for byte in u8(33)..127 {
      parsed = entry.parse("{line[..at]}{Char(byte)}{line[at..]}") catch _ { continue }
      expect parsed is :find(coin, _) and coin.details.size == 4
    }
  }
}

test "a stray character inside a word never costs a question its steps" {
  dig = bypass.load()
  text = "at 104 | remember @wall | below | finds | where kind=coin | highest year | first 12"
  for at in 1..text.size {
    if text[at - 1] == ' ' or text[at] == ' ' { continue }
    for byte in u8(33)..127 {
      question = parser.parse_question(dig, "{text[..at]}{Char(byte)}{text[at..]}") catch _ {
        continue
      }

      expect question.walk.size == 6
    }
  }
}
