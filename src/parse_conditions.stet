// Reads the conditions of `where` and `until`. `not` binds most tightly, then `and`, then `or`.
part of parser

fn Parser.condition(edit self) -> Condition {
  var parts: List<Condition> = [@conjunction()]
  while @eat("or") { parts.push(@conjunction()) }
  if parts.size == 1 { parts.remove(0) } else { :any_of(parts) }
}

fn Parser.conjunction(edit self) -> Condition {
  var parts: List<Condition> = [@simple_condition()]
  while @eat("and") { parts.push(@simple_condition()) }
  if parts.size == 1 { parts.remove(0) } else { :all_of(parts) }
}

fn Parser.simple_condition(edit self) -> Condition {
  max_depth script.max_nesting

  @size += 1
  if @eat("not") { return :negated(@simple_condition()) }
  if @eat("at") {
    return :meets(if @is_at_memory_name() { :at_remembered(@memory_name()) } else { :at(@item()) })
  }

  if @eat("has") { return :has(@nested_walk()) }
  if not @input.eat_token("(") { return @detail_condition() }

  inner = @condition()
  words.expect_symbol(edit @input, ")")
  inner
}

fn Parser.detail_condition(edit self) -> Condition {
  offset = @offset()
  detail = @detail()
  is_negated = @input.eat_token("!=")
  comparison: Comparison = if is_negated {
    :equal
  } else {
    @comparison() else return :meets(:has_detail(detail))
  }

  condition = Condition.meets(:compare(detail, comparison, @operand(detail, offset, comparison)))
  if is_negated { :negated(condition) } else { condition }
}

fn Parser.comparison(edit self) -> Comparison? {
  for comparison in Comparison.all {
    if @input.eat_token(comparison.symbol) { return comparison }
  }

  none
}

// Reads what a detail is compared with. All the rules for that are here:
// - `year` takes a year or a range of them, and no other detail takes a range.
// - A comparison by size takes only numbers, on both of its sides.
fn Parser.operand(edit self, detail: Str, detail_offset: Size, comparison: Comparison) -> Operand {
  offset = @offset()
  is_year = detail == "year"
  is_by_size = comparison is not :equal

  // Otherwise `depth = 1..2` would be taken as text, and silently miss a depth of 1.5.
  if not is_year and words.peek_word(edit @input).contains("..") {
    message = "only `year` takes a range, so compare `{detail}` with each end, "
      + "using `>=` and `<=`, or put quotes around the value if it's text"
    fail Mistake { offset, message }
  }

  if is_by_size { @check_numbers(detail, detail_offset) }
  if @is_at_memory_name() {
    name = @memory_name()
    words.expect_symbol(edit @input, ".")
    return :remembered(name, if is_by_size { @numeric_detail() } else { @detail() })
  }

  value = if is_year {
    words.read_year(edit @input)
  } else {
    words.read_value(edit @input, "a value")
  }

  if is_by_size and value.span is none {
    fail Mistake { offset, message: "`{comparison.symbol}` only compares numbers" }
  }

  :value(value)
}

fn Parser.detail(edit self) -> Text {
  offset = @offset()
  name = words.read_detail_name(edit @input)

  // These two belong to the language, so a script can ask for them before any have been recorded.
  if name is "kind" | "year" { return name }
  if not @dig.items.any(item => item.details.has(name)) {
    fail Mistake { offset, message: "no layer or find has a detail named `{name}`" }
  }

  name
}

fn Parser.numeric_detail(edit self) -> Text {
  offset = @offset()
  detail = @detail()
  @check_numbers(detail, offset)
  detail
}

// Only numbers have an order, so a ranking or a `<` would have to pass over a value such as 1.5m.
fn Parser.check_numbers(edit self, detail: Str, offset: Size) {
  if @numeric_details.has(detail) { return }
  if @dig.first_non_number(detail) is some(id) {
    item = @dig.items[id]
    message = "`{detail}` has to be a number here, "
      + "but {item.sort.name} {item.name} has {detail}={item.details[detail].spelling}"
    fail Mistake { offset, message }
  }

  @numeric_details.add(detail)
}
