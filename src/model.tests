// The language as README.md describes it, worked out eagerly on plain lists. It calls none of the
// program's code.
import random { Rng }
import ./random_walks { Condition, Step }
import ./small_site { Fact, Verb, layer_count }

pub data Years { first: Int, last: Int }

// Layers are numbered first, and then finds. A place is known by the lowest number in it.
pub data World {
  facts: List<Fact>,
  find_layers: List<Int>,
  years: List<Years?>,
  intrusive: List<Int>,
  marked_disturbed: List<Int>,  // These may be layers or finds.
  places: List<Int>,
}

pub const find_count = 4

pub fn draw_world(edit rng: Rng) -> World {
  verbs = [Verb.covers, Verb.covers, Verb.covers, Verb.cuts, Verb.cuts, Verb.equals]
  facts = List.filled_by(3 + rng.below(8), _ => Fact {
    subject: rng.below(layer_count),
    verb: verbs[rng.below(verbs.size)],
    object: rng.below(layer_count),
  })

  find_layers = List.filled_by(find_count, _ => Int(rng.below(layer_count)))
  has_ranges = rng.below(2) == 0
  var years = List<Years?>()
  for _ in 0..layer_count + find_count {
    first = rng.below(4) * 50 - 50
    last = if has_ranges { first + rng.below(4) * 25 } else { first }
    years.push(if rng.below(4) == 0 { none } else { Years { first, last } })
  }

  places = small_site.lowest_equals(facts) + List.filled_by(find_count, find => layer_count + find)
  intrusive = List.filled_by(rng.below(3), _ => layer_count + rng.below(find_count))
  marked_disturbed = List.filled_by(rng.below(3), _ => Int(rng.below(layer_count + find_count)))
  World { facts, find_layers, years, intrusive, marked_disturbed, places }
}

pub data Walker { place: Int, slots: [Int?; 2] }

fn Walker.recall(self, slot: Int) -> Int {
  @slots[slot] else panic("a random walk only uses the slots that are filled")
}

fn Walker.with_slot(self, slot: Int, place: Int?) -> Walker {
  var slots = @slots
  slots[slot] = place
  Walker { ..self, slots }
}

pub fn World.walk(self, steps: [Step], starts: [Walker]) -> List<Walker> {
  var walkers = without_repeats(starts)
  for step in steps { walkers = without_repeats(@step(step, walkers)) }
  walkers
}

fn without_repeats(walkers: [Walker]) -> List<Walker> { Set.of(walkers).keys() }

fn World.step(self, step: Step, walkers: [Walker]) -> List<Walker> {
  years = walkers.flat_map(walker => @years_of(walker.place))
  match step {
    :link(word) => walkers.flat_map(walker => @neighbors(walker, [word]))
    :below => walkers.flat_map(walker => @all_the_way(walker, ["covers", "cuts"]))
    :above => walkers.flat_map(walker => @all_the_way(walker, ["covered_by", "cut_by"]))
    :dated_by => walkers.flat_map(walker => @dating_finds(walker.place)
      .map(place => Walker { ..walker, place }))
    :either(a, b) => walkers.flat_map(walker => @walk(a, [walker]) + @walk(b, [walker]))
    :maybe(walk) => walkers.flat_map(walker => @walk([], [walker]) + @walk(walk, [walker]))
    :each(walk) => walkers.flat_map(walker => @walk(walk, [walker]))
    :repeat(body, limit, until) => walkers.flat_map(walker => @repeat(body, limit, until, walker))
    :filter(condition) => walkers.filter(walker => @meets(condition, walker))
    :remember(slot) => walkers.map(walker => walker.with_slot(slot, walker.place))
    :forget(slot) => walkers.map(walker => walker.with_slot(slot, none))
    :back(slot) => walkers.map(walker => Walker { ..walker, place: walker.recall(slot) })
    :newest => walkers.filter(
      walker => @years_of(walker.place).any(mine => not years.any(other => mine.last < other.first))
    )
    :oldest => walkers.filter(
      walker => @years_of(walker.place).any(mine => not years.any(other => mine.first > other.last))
    )
    :first(count) => walkers.first_items(count)
  }
}

fn World.years_of(self, place: Int) -> List<Years> {
  var found = List<Years>()
  for member, given in @years {
    if @places[member] == place and given is some(year) { found.push(year) }
  }

  found
}

fn World.neighbors(self, walker: Walker, words: [Str]) -> List<Walker> {
  var found = List<Walker>()
  for place in 0..@places.size {
    if words.any(word => @is_linked(walker.place, word, place)) {
      found.push(Walker { ..walker, place })
    }
  }

  found
}

fn World.is_linked(self, a: Int, word: Str, b: Int) -> Bool {
  match word {
    "covered_by" => @is_linked(b, "covers", a)
    "cut_by" => @is_linked(b, "cuts", a)
    "found_in" => @is_linked(b, "finds", a)
    "finds" => b >= layer_count and @places[@find_layers[b - layer_count]] == a
    else => @facts.any(
      fact => fact.verb.name == word and @places[fact.subject] == a and @places[fact.object] == b
    )
  }
}

fn World.all_the_way(self, start: Walker, words: [Str]) -> List<Walker> {
  var found = @neighbors(start, words)
  for _ in 0..layer_count {
    found = without_repeats(found + found.flat_map(walker => @neighbors(walker, words)))
  }

  found
}

// Takes whole rounds, until one brings nothing new.
fn World.repeat(self, body: [Step], limit: Int?, until: Condition?, start: Walker) -> List<Walker> {
  var going: List<Walker> = [start], finishers = List<Walker>(), rounds = 0
  while limit != rounds {
    going = without_repeats(going.flat_map(walker => @walk(body, [walker])))
    if going.all(walker => finishers.has(walker)) { break }
    finishers.extend(going)
    if until is some(goal) { going.retain(walker => not @meets(goal, walker)) }
    rounds += 1
  }

  if until is some(goal) { finishers.retain(walker => @meets(goal, walker)) }
  finishers
}

fn World.meets(self, condition: Condition, walker: Walker) -> Bool {
  match condition {
    :at(layer) => walker.place == @places[layer]
    :at_remembered(slot) => walker.place == walker.recall(slot)
    :is_wall => walker.place == @places[0] or walker.place == @places[3]
    :newer_than(slot) => @years_of(walker.place)
      .any(mine => @years_of(walker.recall(slot)).any(other => mine.first > other.last))
    :has(walk) => not @walk(walk, [walker]).is_empty()
    :negated(inner) => not @meets(inner, walker)
    :both(a, b) => @meets(a, walker) and @meets(b, walker)
    :one_of(a, b) => @meets(a, walker) or @meets(b, walker)
  }
}

// Where the walk leads from one place.
fn World.places_after(self, steps: [Step], place: Int) -> List<Int> {
  @walk(steps, [Walker { place, slots: [none, none] }]).map(walker => walker.place).sorted()
}

fn World.is_disturbed(self, find: Int) -> Bool {
  @marked_disturbed.any(marked => @is_linked(@places[marked], "finds", find))
}

// The finds that give a place its date, in the order of the records.
fn World.dating_finds(self, place: Int) -> List<Int> {
  beneath = @places_after([:maybe([:below]), :link("finds")], place)
    .filter(find => not @intrusive.has(find) and not @is_disturbed(find))
  date = beneath.flat_map(find => @years_of(find)).map(years => years.first).max()
  beneath.filter(find => @years_of(find).any(years => date == years.first))
}

// What `dig dates` says of a place, after the colon. Find n is named Fn.
pub fn World.dates_line(self, place: Int) -> Text {
  own = @places_after([:link("finds")], place)
  var text = "undated", residual = List<Int>()
  if @dating_finds(place).first() is some(by) {
    date = @years_of(by)[0].first
    text = "{date} or later, by F{by}"
    residual = own.filter(find => @years_of(find).any(years => years.last < date))
  }

  residual.retain(find => not @is_disturbed(find))
  text.add(write_list("residual", residual.filter(find => not @intrusive.has(find))))
  text.add(write_list("intrusive", own.filter(find => @intrusive.has(find))))
  disturbed = own.filter(find => @is_disturbed(find) and not @intrusive.has(find))
  text.add(write_list("disturbed", disturbed))
  is_doubtful =
    @places_after([:maybe([:below])], place).any(lower => @places_after([:below], lower).has(lower))
  if is_doubtful { text + "; doubtful" } else { text }
}

fn write_list(title: Str, finds: [Int]) -> Text {
  if finds.is_empty() { "" } else { "; {title} {finds.map(find => "F{find}").join(", ")}" }
}
