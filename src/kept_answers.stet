// The answers of nested walks that choose, and of links from crowded places, which are kept for the
// next walker to start in the same layer or find.
part of cache

// Keeping an answer copies its moves, and these take about 130 MB. After that, walks are taken
// anew.
const max_kept_moves = 4_000_000

pub type Source = walk(WalkId) | links(Frozen<List<Way>>)

// If a walker's answers aren't known, it has to find them itself, and record them for the cache.
pub type Lookup = known(Batch) | unknown(Recording)

pub spec fn Lookup.is_on(self, dig: Frozen<Site>) -> Bool {
  match self {
    :known(batch) => batch.is_on(dig)
    :unknown(recording) => are_on(recording.given, dig)
  }
}

pub fn Cache.look_up_answers(self, source: Source, start: Walker) -> Lookup {
  proved require is_on(start, @site)
  claim result.is_on(@site)

  kept = @answers.get((source, start.route.end())) else return :unknown(Recording { source, start })
  :known(Batch.replay(start, kept))
}

// A walker, and the answers that it has been given so far.
pub type Recording { source: Source, start: Walker, pub readonly given: List<Walker> = [] }

pub fn Recording.add(edit self, answer: Walker) { @given.push(answer) }

// Takes the answers that are still to be given, and returns them. As with a `has`, answers are only
// kept once they have been needed twice.
pub fn Cache.finish_recording(edit self, recording: Recording, take rest: List<Walker>) -> Batch {
  proved require are_on(recording.given, @site), are_on(rest, @site)
  claim result.is_on(@site), identical(@site, old @site)

  if not @walked.add((recording.source, recording.start.route.end())) {
    @keep_answers(recording.source, recording.start, recording.given + rest)
  }

  Batch.of(rest)
}

fn Cache.keep_answers(edit self, source: Source, start: Walker, answers: [Walker]) {
  proved require are_on(answers, @site)
  claim identical(@site, old @site)

  var kept = List<Detour?>()
  for answer in answers {
    if @room_for_moves <= 0 { return }
    moves = answer.route.detour_since(start.route)
    if moves is some(detour) { @room_for_moves -= detour.size() }
    kept.push(moves)
  }

  @answers[(source, start.route.end())] = Frozen.of(kept)
}
