// The answers of nested walks that choose, which the judge keeps for `Branch`.
part of filter

// Keeping an answer copies its moves, and these take about 130 MB. After that, walks are taken
// anew.
const max_kept_moves = 4_000_000

// The moves that led to each answer, or none for one that didn't move.
type KeptAnswers = List<Detour?>

// Takes all the answers that the walk at this offset gave a walker. As with a `has`, they are only
// copied once they have been needed twice.
pub fn Judge.keep_answers(edit self, offset: Size, start: Walker, answers: [Walker]) {
  proved require are_on(answers, @site)
  claim identical(@site, old @site)

  key = (offset, start.route.end())
  if @walked.add(key) { return }

  var kept: KeptAnswers = []
  for answer in answers {
    if @room_for_moves <= 0 { return }
    moves = answer.route.detour_since(start.route)
    if moves is some(detour) { @room_for_moves -= detour.size() }
    kept.push(moves)
  }

  @answers[key] = kept
}

// Returns what the walk at this offset would give this walker, if that has been kept.
pub fn Judge.recall_answers(self, offset: Size, start: Walker) -> List<Walker>? {
  proved require is_on(start, @site)
  claim if result is some(answers) { are_on(answers, @site) }

  var answers = List<Walker>()
  for moves in try @answers.get((offset, start.route.end())) {
    answers.push(match moves {
      none => start
      some(detour) =>
        start.with_detour(detour) else panic("a walk with no @name only goes back to its own stops")
    })
  }

  answers
}
