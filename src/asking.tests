// Asks a question about any site, and gathers all its answers.
import ./flow
import ./parser
import ./report
import ./site { Site }
import ./walker { Walker }

pub fn walkers(dig: Frozen<Site>, question: Str) -> List<Walker> {
  var answers = flow.answers(dig, parser.parse_question(dig, question)), found = List<Walker>()
  while answers.next() is some(answer) { found.push(answer) }
  found
}

pub fn names_in(dig: Frozen<Site>, question: Str) -> Text {
  walkers(dig, question).map(answer => dig.name(answer.route.place().first_member)).join(" ")
}

// Each answer as it's printed, with its route.
pub fn printed(answers: [Walker]) -> List<Text> { answers.map(answer => report.answer(answer)) }
