// Random walks that use every condition and every step but `forget`, and their text.
import random { Rng }
import ./small_site { layer_count }

// A walker has two slots of memory, @m0 and @m1.
pub type Step =
  | link(word: Text)
  | below
  | above
  | either(List<Step>, List<Step>)
  | maybe(List<Step>)
  | each(List<Step>)
  | repeat(List<Step>, max_rounds: Int?, until: Condition?)
  | filter(Condition)
  | remember(slot: Int)
  | back(slot: Int)
  | newest
  | oldest
  | first(Int)

pub type Condition =
  | at(layer: Int)
  | at_remembered(slot: Int)
  | is_wall
  | newer_than(slot: Int)
  | has(List<Step>)
  | negated(Condition)
  | both(Condition, Condition)
  | one_of(Condition, Condition)

const link_words: List<Text> = ["covers", "covered_by", "cuts", "cut_by", "finds", "found_in"]

pub fn draw_walk(edit rng: Rng, depth: Int) -> List<Step> {
  var walk = List<Step>()
  for _ in 0..=rng.below(3) { walk.push(draw_step(edit rng, depth)) }
  walk
}

fn draw_step(edit rng: Rng, depth: Int) -> Step {
  match rng.below(if depth == 0 { 11 } else { 18 }) {
    0..=2 => :link(link_words[rng.below(link_words.size)])
    3 => :below
    4 => :above
    5 => :remember(rng.below(2))
    6 => :back(rng.below(2))
    7 => :newest
    8 => :oldest
    9 => :first(1 + rng.below(3))
    10 => :filter(draw_condition(edit rng, depth))
    else => draw_nested_step(edit rng, depth)
  }
}

pub fn draw_nested_steps(edit rng: Rng) -> List<Step> {
  List.filled_by(1 + rng.below(2), _ => draw_nested_step(edit rng, 1 + rng.below(2)))
}

fn draw_nested_step(edit rng: Rng, depth: Int) -> Step {
  match rng.below(7) {
    0 => :either(draw_walk(edit rng, depth - 1), draw_walk(edit rng, depth - 1))
    1 => :maybe(draw_walk(edit rng, depth - 1))
    2 => :each(draw_walk(edit rng, depth - 1))
    // A random body seldom goes far enough for a limit on the rounds to matter.
    3 => :repeat([:either([:link("covers")], [:link("cuts")])], 2 + rng.below(2), none)
    4 => :filter(:has(draw_walk(edit rng, depth - 1)))
    else => {
      max_rounds: Int? = if rng.below(2) == 0 { 1 + rng.below(3) } else { none }
      until: Condition? = if rng.below(3) == 0 { draw_condition(edit rng, depth - 1) } else { none }
      :repeat(draw_walk(edit rng, depth - 1), max_rounds, until)
    }
  }
}

fn draw_condition(edit rng: Rng, depth: Int) -> Condition {
  match rng.below(if depth == 0 { 4 } else { 9 }) {
    0 => :at(rng.below(layer_count))
    1 => :at_remembered(rng.below(2))
    2 => :is_wall
    3 => :newer_than(rng.below(2))
    4 => :has(draw_walk(edit rng, depth - 1))
    5 | 6 => :negated(draw_condition(edit rng, depth - 1))
    7 => :both(draw_condition(edit rng, depth - 1), draw_condition(edit rng, depth - 1))
    else => :one_of(draw_condition(edit rng, depth - 1), draw_condition(edit rng, depth - 1))
  }
}

pub fn write_walk(walk: [Step]) -> Text { walk.map(step => write_step(step)).join(" | ") }

fn write_step(step: Step) -> Text {
  match step {
    :link(word) => word
    :below => "below"
    :above => "above"
    :either(a, b) => "either({write_walk(a)}, {write_walk(b)})"
    :maybe(walk) => "maybe({write_walk(walk)})"
    :each(walk) => "each({write_walk(walk)})"
    :repeat(body, max_rounds, until) => {
      var text = "repeat({write_walk(body)})"
      if max_rounds is some(limit) { text.add(" max {limit}") }
      if until is some(goal) { text.add(" until {write_condition(goal)}") }
      text
    }
    :filter(condition) => "where {write_condition(condition)}"
    :remember(slot) => "remember @m{slot}"
    :back(slot) => "back @m{slot}"
    :newest => "newest"
    :oldest => "oldest"
    :first(count) => "first {count}"
  }
}

fn write_condition(condition: Condition) -> Text {
  match condition {
    :at(layer) => "at L{layer}"
    :at_remembered(slot) => "at @m{slot}"
    :is_wall => "kind = wall"
    :newer_than(slot) => "year > @m{slot}.year"
    :has(walk) => "has({write_walk(walk)})"
    :negated(inner) => "not {write_condition(inner)}"
    :both(a, b) => "({write_condition(a)} and {write_condition(b)})"
    :one_of(a, b) => "({write_condition(a)} or {write_condition(b)})"
  }
}
