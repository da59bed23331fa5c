// Random walks of the shapes that share their work, which those of random_walks.tests seldom are.
import random { Rng }

// The choices for each <symbol>. The first ones have to come to an end, since they're taken once
// the depth has run out.
pub type Grammar = Map<Text, List<Text>>

// Replaces each <symbol> with one of its choices, and so on.
pub fn expand(edit rng: Rng, text: Str, grammar: Grammar, depth: Int) -> Text {
  (before, some(rest)) = text.cut('<') else return text
  (symbol, some(after)) = rest.cut('>') else panic("a symbol isn't closed in {text}")
  choices = grammar[symbol]
  choice = choices[if depth <= 0 { 0 } else { rng.below(choices.size) }]
  before + expand(edit rng, choice, grammar, depth - 1) + expand(edit rng, after, grammar, depth)
}

pub const about_finds: Grammar = Map.of_pairs([
  (
    "nested",
    [
      "where has(<walk>)",
      "where not has(<walk>)",
      "each(<walk>)",
      "maybe(<walk>)",
      "either(<walk>, <walk>)",
      "where has(<walk> | <choice>)",
      "each(<walk> | <choice>)",
      "each(<walk> | <choice> | <in_place>)",
      "where has(<walk> | <choice> | <in_place>)",
      "repeat(<walk>) max 2",
      "repeat(maybe(found_in)) until has(<walk>)",
    ],
  ),
  (
    "walk",
    [
      "found_in | <step>",
      "<to_layer> | <step>",
      "<to_layer> | <step> | <step>",
      "<to_layer> | <step> | <in_place>",
      "<in_place> | <to_layer> | <step>",
      "<nested> | <step>",
      "<step>",
      "<to_layer>",
    ],
  ),
  ("to_layer", ["found_in", "maybe(found_in)", "either(found_in, found_in)", "each(found_in)"]),
  (
    "step",
    [
      "finds", "finds | <in_place>", "below | finds", "covers", "maybe(above)", "dated_by",
      "<in_place>", "<nested>",
    ],
  ),
  ("choice", ["newest", "oldest", "first 1", "first 3"]),
  (
    "in_place",
    [
      "where kind = pot",
      "where year > @m.year",
      "where not at @m",
      "remember @m",
      "back @m",
      "where has(finds)",
      "<choice>",
    ],
  ),
])

pub const limited_repeats: Grammar = Map.of_pairs([
  (
    "repeat",
    [
      "repeat(<body>) max <limit>",
      "repeat(<body>) max <limit>",
      "repeat(<body>) max <limit> until <condition>",
    ],
  ),
  ("limit", ["2", "1", "3", "4", "6", "99"]),
  (
    "body",
    ["covers", "<step>", "<step> | <step>", "either(<step>, <step>)", "<step> | where <condition>"],
  ),
  (
    "step",
    [
      "covers",
      "covers",
      "either(covers, cuts)",
      "covered_by",
      "maybe(covers)",
      "below",
      "<repeat>",
      "maybe(finds | found_in)",
      "remember @m | covers",
      "maybe(back @m)",
      "covers | first 1",
    ],
  ),
  (
    "condition",
    ["kind = fill", "kind = wall", "has(covers)", "not at @m", "has(covers | back @m)"],
  ),
])
