// Reads the text of a script. Names are looked up in the site, so that a typo is an error and not
// just a question with no answers.
part parse_conditions

import scan { Scanner }
import ./dating { Dates }
import ./route { Way }
import ./scope
import ./script {
  Comparison, Condition, Count, MemoryName, Nested, Operand, Question, Repeat, Step, Walk,
}
import ./site { Id, Site, Sort }
import ./words { Mistake }

// A walk's size is how many steps and conditions it has, once its named walks are written out. Each
// line of a script can double that, so a name can't be used to take it past this.
const max_size = 100_000

type NamedWalk { steps: Walk, size: Int }

type Parser {
  input: Scanner,
  dig: Frozen<Site>,
  named_walks: Map<Text, NamedWalk> = Map(),
  size: Int = 0,                       // of what has been read of the outermost walk
  numeric_details: Set<Text> = Set(),  // These have been checked, which takes a pass over the site.
  dates: Frozen<Dates>? = none,
}

// Reads a whole script, so that a mistake in it is reported before any question is answered.
pub fn parse_script(dig: Frozen<Site>, text: Str) -> List<Question> {
  var parser = Parser { input: words.scanner(text), dig }, questions = List<Question>()
  while not words.is_finished(edit parser.input) {
    if parser.eat("let") {
      parser.define_walk()
    } else if parser.eat("ask") {
      title = words.eat_quoted(edit parser.input)
      questions.push(parser.question(title))
    } else {
      fail words.expected(edit parser.input, "`ask`, `let`, or a `|` before the next step")
    }
  }

  questions
}

// Reads a question by itself, as in `at 104 | covers | finds`.
pub fn parse_question(dig: Frozen<Site>, text: Str) -> Question {
  var parser = Parser { input: words.scanner(text), dig }
  question = parser.question(none)
  if not words.is_finished(edit parser.input) { fail words.expected(edit parser.input, "`|`") }
  question
}

fn Parser.eat(edit self, keyword: Str) -> Bool { words.eat_keyword(edit @input, keyword) }

fn Parser.offset(edit self) -> Size { words.next_offset(edit @input) }

// A walk is only named once it has been read, so it can't use itself.
fn Parser.define_walk(edit self) {
  offset = @offset()
  name = words.read_word(edit @input, "a name for the walk")
  if @named_walks.has(name) or @is_built_in(name) {
    fail Mistake { offset, message: "there is already a step `{name}`" }
  }

  words.expect_symbol(edit @input, "=")
  steps = @outermost_walk()
  @named_walks[name] = NamedWalk { steps, size: @size }
}

// With nothing after it, a built-in step is either complete, or a mistake.
fn Parser.is_built_in(self, word: Str) -> Bool {
  var trial = Parser { input: words.scanner(""), dig: @dig }
  (trial.step(word) is not none) catch _ { true }
}

fn Parser.question(edit self, title: Text?) -> Question {
  offset = @offset()
  starts = @starts()
  walk: Walk = if @input.eat_token("|") { @outermost_walk() } else { [] }
  scope.check_names(walk) catch TooDeep(_) { fail too_deep(offset) }
  Question { starts, walk, title }
}

fn Parser.starts(edit self) -> List<Id> {
  if @eat("all") { return @dig.places(@sort()).map(place => place.first_member) }
  if not @eat("at") { fail words.expected(edit @input, "`at` or `all`") }

  var starts: List<Id> = [@item()]
  while @input.eat_token(",") { starts.push(@item()) }
  starts
}

fn Parser.sort(edit self) -> Sort {
  if @eat("layers") { return :layer }
  if @eat("finds") { return :find }
  fail words.expected(edit @input, "`layers` or `finds`")
}

fn Parser.item(edit self) -> Id {
  offset = @offset()
  name = words.read_word(edit @input, "the name of a layer or a find")
  @dig.id_of(name) else fail Mistake { offset, message: "there is no layer or find {name}" }
}

fn too_deep(offset: Size) -> Mistake { Mistake { offset, message: "this is nested too deeply" } }

fn Parser.outermost_walk(edit self) -> Walk {
  @size = 0
  @walk() catch TooDeep(_) { fail too_deep(@offset()) }
}

fn Parser.walk(edit self) -> Walk {
  max_depth script.max_nesting

  var walk: Walk = []
  loop {
    offset = @offset()
    word = words.read_word(edit @input, "a step")
    if @named_walks.get(word) is some(named) {
      @size += named.size
      if @size > max_size {
        fail Mistake { offset, message: "this is too long, once its named walks are written out" }
      }

      walk.extend(named.steps)
    } else {
      @size += 1
      step = @step(word) else fail Mistake { offset, message: "there is no step `{word}`" }
      walk.push(Frozen.of(step))
    }

    if not @input.eat_token("|") { return walk }
  }
}

fn Parser.inner_walk(edit self) -> Nested {
  offset = @offset()
  Nested { steps: @walk(), offset }
}

fn Parser.nested_walk(edit self) -> Nested {
  words.expect_symbol(edit @input, "(")
  walk = @inner_walk()
  words.expect_symbol(edit @input, ")")
  walk
}

fn Parser.branches(edit self) -> List<Nested> {
  words.expect_symbol(edit @input, "(")
  var walks: List<Nested> = [@inner_walk()]
  while @input.eat_token(",") { walks.push(@inner_walk()) }
  words.expect_symbol(edit @input, ")")
  walks
}

// The steps that follow one sort of link.
table way_named(word: Str) -> Way? {
  "covers"     => Way { relation: :covers, direction: :forward }
  "covered_by" => Way { relation: :covers, direction: :backward }
  "cuts"       => Way { relation: :cuts, direction: :forward }
  "cut_by"     => Way { relation: :cuts, direction: :backward }
  "finds"      => route.to_finds
  "found_in"   => route.to_layer
  else         => none
}

// Reads the rest of the step that begins with this word, or returns none if no step does.
fn Parser.step(edit self, word: Str) -> Step? {
  claim if word == "newest" { succeeds and result is :best(:highest, "year") }
  claim if word == "oldest" { succeeds and result is :best(:lowest, "year") }
  claim if word == "highest" and succeeds { result is :best(:highest, _) }
  claim if word == "lowest" and succeeds { result is :best(:lowest, _) }

  match word {
    "either" => :either(@branches())
    "maybe" => :either([Nested { steps: [] }, @nested_walk()])
    "each" => :either([@nested_walk()])
    "repeat" => :repeat(@repeat())
    "below" => all_the_way(route.downward)
    "above" => all_the_way(route.upward)
    "dated_by" => :dated_by(@site_dates())
    "where" => :filter(@condition())
    "remember" => :remember(@memory_name())
    "back" => :back(@memory_name())
    "forget" => :forget(@memory_name())
    "newest" => :best(:highest, "year")
    "oldest" => :best(:lowest, "year")
    "highest" => :best(:highest, @numeric_detail())
    "lowest" => :best(:lowest, @numeric_detail())
    "first" => :first(@count())
    else => :follow([try way_named(word)])
  }
}

fn all_the_way(ways: [Way]) -> Step {
  :repeat(Repeat { body: Nested { steps: [Frozen.of(Step.follow(ways))] } })
}

// The dates are worked out once for a whole script, and only if it asks for them.
fn Parser.site_dates(edit self) -> Frozen<Dates> {
  known = @dates else Frozen.of(Dates(@dig))
  @dates = known
  known
}

fn Parser.repeat(edit self) -> Repeat {
  body = @nested_walk()
  max_rounds: Count? = if @eat("max") { @count() } else { none }
  until: Condition? = if @eat("until") { @condition() } else { none }
  Repeat { body, max_rounds, until }
}

fn Parser.is_at_memory_name(edit self) -> Bool { @input.skip_to_token() == '@' }

fn Parser.memory_name(edit self) -> MemoryName {
  offset = @offset()
  if not @input.eat("@") { fail words.expected(edit @input, "a name such as `@wall`") }
  MemoryName { text: words.read_name(edit @input, "a name"), offset }
}

fn Parser.count(edit self) -> Count {
  offset = @offset()
  word = words.read_word(edit @input, "a count")
  if word.to_int() is some(number) and number >= 1 { return number }
  fail Mistake { offset, message: "expected a count from 1 to 2^63 - 1, but found `{word}`" }
}
