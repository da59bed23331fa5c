// The answers of nested walks that choose, and of links from crowded places, which are kept
// for the next walker to start in the same layer or find.
part of cache

// Keeping an answer copies its moves, and these take about 130 MB. After that, walks are taken
// anew.
const max_kept_moves = 4_000_000

pub type Source = walk(WalkId) | links(Frozen<List<Way>>)

// The moves that led to each answer, or none for one that didn't move.
type KeptAnswers = Frozen<List<Detour?>>

spec fn are_kept_on(kept: [Detour?], dig: Frozen<Site>) -> Bool {
  every moves in kept {
    if moves is some(detour) { identical(detour.site, dig) }
  }
}

// Takes all the answers that the source gave a walker. As with a `has`, they are only copied once
// they have been needed twice.
pub fn Cache.keep_answers(edit self, source: Source, start: Walker, answers: [Walker]) {
  proved require are_on(answers, @site)
  claim identical(@site, old @site)

  key = (source, start.route.end())
  if @walked.add(key) { return }

  var kept = List<Detour?>()
  for answer in answers {
    if @room_for_moves <= 0 { return }
    moves = answer.route.detour_since(start.route)
    if moves is some(detour) { @room_for_moves -= detour.size() }
    kept.push(moves)
  }

  @answers[key] = Frozen.of(kept)
}

// Returns what the source would give this walker, if that has been kept.
pub fn Cache.recall_answers(self, source: Source, start: Walker) -> Replay? {
  proved require is_on(start, @site)
  claim if result is some(replay) { replay.is_on(@site) }

  Replay { start, kept: try @answers.get((source, start.route.end())) }
}

// Gives kept answers one at a time, so that those which aren't asked for cost nothing.
pub type Replay { start: Walker, kept: KeptAnswers, given: Size = 0 }
  claim are_kept_on(@kept.value, @start.route.site)

pub spec fn Replay.is_on(self, dig: Frozen<Site>) -> Bool { @start.route.is_on(dig) }

pub fn Replay.next(edit self) -> Walker? {
  claim identical(@start, old @start), is_on(result, @start.route.site)

  if @given == @kept.size { return none }
  @given += 1
  detour = @kept[@given - 1] else return @start
  @start.with_detour(detour) else panic("a walk with no @name only goes back to its own stops")
}
