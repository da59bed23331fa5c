// The example site, for tests to ask about.
import ./flow
import ./parser
import ./records
import ./site { Site }
import ./walker { Walker }

pub const contents: [u8] = embed "../examples/bypass.dig"

pub const how_to_write_a_year = "a year is one whole number, such as 335, or -44 for 44 BC, "
  + "or a range of them from first to last, such as 330..335 or -50..-20"

pub const how_to_write_a_comment =
  "put a space on each side of a `#` that begins a comment, or quotes around a value that has one"

pub fn no_range_of(detail: Str) -> Text {
  "only `year` takes a range, so compare `{detail}` with each end, using `>=` and `<=`, "
    + "or put quotes around the value if it's text"
}

pub fn load() -> Frozen<Site> {
  records.read(contents.utf8_lossy()) catch _ { panic("the example has a mistake") }
}

fn walkers(dig: Frozen<Site>, question: Str) -> List<Walker> {
  var answers = flow.answers(dig, parser.parse_question(dig, question)), found = List<Walker>()
  while answers.next() is some(answer) { found.push(answer) }
  found
}

// The names of the answers to a question about any site.
pub fn names_in(dig: Frozen<Site>, question: Str) -> Text {
  walkers(dig, question).map(answer => dig.name(answer.route.place().first_member)).join(" ")
}

pub fn names(question: Str) -> Text { names_in(load(), question) }

// The stops on each answer's route.
pub fn routes(question: Str) -> List<Text> {
  dig = load()
  walkers(dig, question)
    .map(answer => answer.route.moves().map(move => dig.name(move.end())).join(" "))
}
