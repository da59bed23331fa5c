// The dig command. This is the only module that reads or prints.
import cli
import io
import scan
import ./date_table
import ./flow
import ./loops { Tangle }
import ./parser
import ./records
import ./report
import ./script { Question }
import ./site { Site }
import ./tally { Tally }
import ./words { Mistake }

// Answers questions about an excavation's layers and finds.
type Command =
  | check(records: cli.File)  // look for mistakes and contradictory loops in the records
  | ask(records: cli.File, question: Text)  // answer a question, such as 'at 104 | below | finds'
  | run(records: cli.File, script: cli.File)  // answer all the questions in a script
  | dates(records: cli.File)  // list how early each place can be, and its leftover finds

Command is cli.Cli

const exit_contradiction: u8 = 1
const exit_bad_input: u8 = 2
const exit_lost_output: u8 = 3

// This is what a shell reports for a program that `head` cuts off.
const exit_closed_pipe: u8 = 141

// Input that can't be used. The explanation is whole lines, ready to print.
type BadInput { explanation: Text }

// A comment runs to the next LF, so it would hide whatever followed any other line ending.
fn with_plain_line_ends(text: Str) -> Text {
  text.replace("\r\n", "\n").replace("\r", "\n").replace("\u{2028}", "\n").replace("\u{2029}", "\n")
}

fn read_text(file: cli.File) -> Text {
  text = io.read_text(file.path()) catch e {
    fail BadInput { explanation: report.line("dig: {e.unquoted()}") }
  }

  // Some editors begin a file with a byte-order mark.
  with_plain_line_ends(text.trim_prefix("\u{feff}"))
}

fn read_records(file: cli.File) -> Frozen<Site> {
  text = read_text(file)
  records.read(text) catch bad {
    lines =
      bad.problems.map(problem => report.line("{file.text()}:{problem.line}: {problem.message}"))
    fail BadInput { explanation: lines.join("") }
  }
}

fn bad_script(source_name: Str, text: Str, mistake: Mistake) -> BadInput {
  at = scan.position(text, mistake.offset)
  BadInput { explanation: report.line("{source_name}:{at.line}:{at.column}: {mistake.message}") }
}

fn exit_code(tangles: [Tangle]) -> u8 {
  if tangles.is_empty() { 0 } else { exit_contradiction }
}

fn check_records(file: cli.File) -> u8 {
  dig = read_records(file)
  tangles = loops.find_tangles(dig)
  for tangle in tangles { io.write_stdout(report.contradiction(file.text(), tangle)) }
  io.write_stdout(report.summary(dig.value, tangles))
  exit_code(tangles)
}

// Prints each answer as soon as it's found.
fn print_answers(dig: Frozen<Site>, question: Question) {
  if question.title is some(title) { io.write_stdout(report.line("== {title}")) }

  var answers = flow.answers(dig, question), counted = Tally()
  while answers.next() is some(found) {
    io.write_stdout(report.answer(found))
    counted.add(dig.value, found.route.end())
  }

  io.write_stdout(report.total(counted))
}

// Reports any loops on standard error, apart from the answers.
fn warn_of_loops(file: cli.File, dig: Frozen<Site>) -> List<Tangle> {
  tangles = loops.find_tangles(dig)
  for tangle in tangles { complain(report.contradiction(file.text(), tangle)) }
  tangles
}

fn print_dates(file: cli.File) -> u8 {
  dig = read_records(file)
  tangles = warn_of_loops(file, dig)
  rows = date_table.rows(dig, tangles)
  for row in rows { io.write_stdout(report.date_row(dig.value, row)) }
  io.write_stdout(report.date_total(rows))
  exit_code(tangles)
}

// Answers the questions that `parse` finds in the text. Loops in the records are reported first.
fn answer(
  records_file: cli.File,
  source_name: Str,
  text: Str,
  parse: fn(Frozen<Site>) -> List<Question> fails Mistake,
) -> u8 {
  dig = read_records(records_file)
  tangles = warn_of_loops(records_file, dig)

  questions = parse(dig) catch mistake { fail bad_script(source_name, text, mistake) }
  for index, question in questions {
    if index > 0 { io.write_stdout("\n") }
    print_answers(dig, question)
  }

  exit_code(tangles)
}

fn run(command: Command) -> u8 {
  match command {
    :check(file) => check_records(file)
    :ask(file, question) => {
      text = with_plain_line_ends(question)
      answer(file, "question", text, dig => [parser.parse_question(dig, text)])
    }
    :run(file, script_file) => {
      text = read_text(script_file)
      answer(file, script_file.text(), text, dig => parser.parse_script(dig, text))
    }
    :dates(file) => print_dates(file)
  }
}

fn complain(lines: Str) { io.print_error(lines.trim_suffix("\n")) }

fn main() -> u8 {
  command = cli.read<Command>("dig") catch e { return cli.report(e) }
  run(command) catch failure {
    match failure {
      BadInput(bad) => {
        complain(bad.explanation)
        exit_bad_input
      }
      io.Error(e) if e.reason is :closed => exit_closed_pipe
      io.Error(e) => io.report(exit_lost_output, "dig: the output is incomplete: {e}")
    }
  }
}
