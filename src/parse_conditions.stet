// Reads the conditions of `where` and `until`. `not` binds most tightly, then `and`, then `or`.
part of parser

fn Parser.condition(edit self) -> Condition {
  var parts: List<Condition> = [@conjunction()]
  while @eat("or") { parts.push(@conjunction()) }
  if parts.size == 1 { parts.remove(0) } else { :any_of(parts) }
}

fn Parser.conjunction(edit self) -> Condition {
  var parts: List<Condition> = [@simple_condition()]
  while @eat("and") { parts.push(@simple_condition()) }
  if parts.size == 1 { parts.remove(0) } else { :all_of(parts) }
}

fn Parser.simple_condition(edit self) -> Condition {
  max_depth script.max_nesting

  @size += 1
  if @eat("not") { return :negated(@simple_condition()) }
  if @eat("at") {
    return :meets(if @is_at_memory_name() { :at_remembered(@memory_name()) } else { :at(@item()) })
  }

  if @eat("has") { return :has(@nested_walk()) }
  if not @input.eat_token("(") { return @detail_condition() }

  inner = @condition()
  words.expect_symbol(edit @input, ")")
  inner
}

fn Parser.detail_condition(edit self) -> Condition {
  offset = @offset()
  detail = @detail()
  if @input.eat_token("!=") {
    @check_no_range(detail)
    return :negated(:meets(:compare(detail, :equal, @operand(detail, :equal))))
  }

  for comparison in Comparison.all {
    if @input.eat_token(comparison.symbol) {
      @check_no_range(detail)
      if comparison is not :equal { @check_numbers(detail, offset) }
      return :meets(:compare(detail, comparison, @operand(detail, comparison)))
    }
  }

  :meets(:has_detail(detail))
}

// Otherwise `depth = 1..2` would be taken as text, and silently miss a depth of 1.5.
fn Parser.check_no_range(edit self, detail: Str) {
  if detail != "year" and words.peek_word(edit @input).contains("..") {
    message = "only `year` takes a range, so compare `{detail}` with each end, "
      + "using `>=` and `<=`, or put quotes around the value if it's text"
    fail Mistake { offset: @offset(), message }
  }
}

fn Parser.detail(edit self) -> Text {
  offset = @offset()
  name = words.read_detail_name(edit @input)

  // These two belong to the language, so a script can ask for them before any have been recorded.
  if name is "kind" | "year" { return name }
  if not @dig.items.any(item => item.details.has(name)) {
    fail Mistake { offset, message: "no layer or find has a detail named `{name}`" }
  }

  name
}

fn Parser.numeric_detail(edit self) -> Text {
  offset = @offset()
  detail = @detail()
  @check_numbers(detail, offset)
  detail
}

// Only numbers have an order, so a ranking or a `<` would have to pass over a value such as 1.5m.
fn Parser.check_numbers(edit self, detail: Str, offset: Size) {
  if @numeric_details.has(detail) { return }
  if @dig.first_non_number(detail) is some(id) {
    item = @dig.items[id]
    message = "`{detail}` has to be a number here, "
      + "but {item.sort.name} {item.name} has {detail}={item.details[detail].spelling}"
    fail Mistake { offset, message }
  }

  @numeric_details.add(detail)
}

fn Parser.operand(edit self, detail: Str, comparison: Comparison) -> Operand {
  if @is_at_memory_name() {
    name = @memory_name()
    words.expect_symbol(edit @input, ".")
    return :remembered(name, if comparison is :equal { @detail() } else { @numeric_detail() })
  }

  offset = @offset()
  value = words.read_value_of(edit @input, detail)
  if comparison is not :equal and value.span is none {
    fail Mistake { offset, message: "`{comparison.symbol}` only compares numbers" }
  }

  :value(value)
}
