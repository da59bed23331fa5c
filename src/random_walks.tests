// Random walks that use every condition and every step, and their text.
import random { Rng }
import ./small_site { layer_count }

// A walker has two slots of memory, @m0 and @m1.
pub type Step =
  | link(word: Text)
  | below
  | above
  | dated_by
  | either(List<Step>, List<Step>)
  | maybe(List<Step>)
  | each(List<Step>)
  | repeat(List<Step>, max_rounds: Int?, until: Condition?)
  | filter(Condition)
  | remember(slot: Int)
  | back(slot: Int)
  | forget(slot: Int)
  | newest
  | oldest
  | first(Int)

pub type Condition =
  | at(layer: Int)
  | at_remembered(slot: Int)
  | is_wall
  | newer_than(slot: Int)
  | has(List<Step>)
  | negated(Condition)
  | both(Condition, Condition)
  | one_of(Condition, Condition)

const link_words: List<Text> = ["covers", "covered_by", "cuts", "cut_by", "finds", "found_in"]

// The slots that every walker is sure to have filled, at the point where a step is being drawn.
type Known = Set<Int>

// These two are for walkers that begin with both slots filled.
pub fn draw_walk(edit rng: Rng, depth: Int) -> List<Step> {
  var known = Set.of([0, 1])
  draw_steps(edit rng, depth, edit known)
}

pub fn draw_nested_steps(edit rng: Rng) -> List<Step> {
  var known = Set.of([0, 1])
  List.filled_by(1 + rng.below(2), _ => draw_nested_step(edit rng, 1 + rng.below(2), edit known))
}

fn draw_steps(edit rng: Rng, depth: Int, edit known: Known) -> List<Step> {
  var walk = List<Step>()
  for _ in 0..=rng.below(3) { walk.push(draw_step(edit rng, depth, edit known)) }
  walk
}

fn draw_step(edit rng: Rng, depth: Int, edit known: Known) -> Step {
  slot: Int = rng.below(2)
  match rng.below(if depth == 0 { 13 } else { 21 }) {
    0..=2 => :link(link_words[rng.below(link_words.size)])
    3 => :below
    4 => :above
    5 if known.has(slot) => :back(slot)
    6 if known.has(slot) => {
      known.swap_remove(slot)
      :forget(slot)
    }
    5..=7 => {
      known.add(slot)
      :remember(slot)
    }
    8 => :newest
    9 => :oldest
    10 => :first(1 + rng.below(3))
    11 => :filter(draw_condition(edit rng, depth, known))
    12 => :dated_by
    else => draw_nested_step(edit rng, depth, edit known)
  }
}

fn draw_nested_step(edit rng: Rng, depth: Int, edit known: Known) -> Step {
  var after = copy known
  walk = draw_steps(edit rng, depth - 1, edit after)
  match rng.below(7) {
    0 => {
      other = draw_steps(edit rng, depth - 1, edit known)
      known.retain_all(after)
      :either(walk, other)
    }
    1 => {
      known.retain_all(after)
      :maybe(walk)
    }
    2 => {
      known = after
      :each(walk)
    }
    // A random body seldom goes far enough for a limit on the rounds to matter.
    3 => :repeat([:either([:link("covers")], [:link("cuts")])], 2 + rng.below(2), none)
    4 => :filter(:has(walk))
    else => {
      // The next round may need what this one forgot.
      body = walk + known.difference(after).map(slot => Step.remember(slot))
      known.add_all(after)
      max_rounds: Int? = if rng.below(2) == 0 { 1 + rng.below(3) } else { none }
      until: Condition? = if rng.below(3) == 0 {
        draw_condition(edit rng, depth - 1, known)
      } else {
        none
      }

      :repeat(body, max_rounds, until)
    }
  }
}

fn draw_condition(edit rng: Rng, depth: Int, known: Known) -> Condition {
  slot: Int = rng.below(2)
  match rng.below(if depth == 0 { 4 } else { 9 }) {
    0 if known.has(slot) => :at_remembered(slot)
    1 if known.has(slot) => :newer_than(slot)
    0 | 2 => :at(rng.below(layer_count))
    1 | 3 => :is_wall
    4 => {
      var scouts_know = copy known
      :has(draw_steps(edit rng, depth - 1, edit scouts_know))
    }
    5 | 6 => :negated(draw_condition(edit rng, depth - 1, known))
    7 => :both(
      draw_condition(edit rng, depth - 1, known),
      draw_condition(edit rng, depth - 1, known),
    )
    else => :one_of(
      draw_condition(edit rng, depth - 1, known),
      draw_condition(edit rng, depth - 1, known),
    )
  }
}

pub fn write_walk(walk: [Step]) -> Text { walk.map(step => write_step(step)).join(" | ") }

fn write_step(step: Step) -> Text {
  match step {
    :link(word) => word
    :below => "below"
    :above => "above"
    :dated_by => "dated_by"
    :either(a, b) => "either({write_walk(a)}, {write_walk(b)})"
    :maybe(walk) => "maybe({write_walk(walk)})"
    :each(walk) => "each({write_walk(walk)})"
    :repeat(body, max_rounds, until) => {
      var text = "repeat({write_walk(body)})"
      if max_rounds is some(limit) { text.add(" max {limit}") }
      if until is some(goal) { text.add(" until {write_condition(goal)}") }
      text
    }
    :filter(condition) => "where {write_condition(condition)}"
    :remember(slot) => "remember @m{slot}"
    :back(slot) => "back @m{slot}"
    :forget(slot) => "forget @m{slot}"
    :newest => "newest"
    :oldest => "oldest"
    :first(count) => "first {count}"
  }
}

fn write_condition(condition: Condition) -> Text {
  match condition {
    :at(layer) => "at L{layer}"
    :at_remembered(slot) => "at @m{slot}"
    :is_wall => "kind = wall"
    :newer_than(slot) => "year > @m{slot}.year"
    :has(walk) => "has({write_walk(walk)})"
    :negated(inner) => "not {write_condition(inner)}"
    :both(a, b) => "({write_condition(a)} and {write_condition(b)})"
    :one_of(a, b) => "({write_condition(a)} or {write_condition(b)})"
  }
}
