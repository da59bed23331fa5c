// The walk inside an `either` or a `repeat`, which walkers take one after another.
import ./cache { Cache, Replay }
import ./flow { Flow }
import ./plan { Nested, WalkId }
import ./site { Site }
import ./walker { Walker, are_on, is_on }

// A walker that's taking the walk, and the answers that it has had so far.
type Outing { id: WalkId, start: Walker, answers: List<Walker> = [] }

// A walk that chooses has to start afresh for each walker, so one inside another would multiply the
// work by the size of the site. But if it mentions no @name, its answers depend only on where it
// starts, and the cache keeps them for the next walker to start there.
pub type Branch {
  flow: Flow,
  id: WalkId?,  // the walk's, if its answers are to be kept
  outing: Outing? = none,
  ready: Deque<Walker> = Deque(),
  replay: Replay? = none,
}

pub spec fn Branch.is_on(self, dig: Frozen<Site>) -> Bool {
  @flow.is_on(dig)
    and are_on(@ready.items(), dig)
    and (if @replay is some(replay) { replay.is_on(dig) })
    and if @outing is some(outing) { are_on(outing.answers, dig) }
}

pub fn Branch.new(walk: Nested) -> Branch {
  claim every dig: Frozen<Site> { result.is_on(dig) }

  id: WalkId? = if plan.is_choosy(walk.steps) and walk.names.is_empty() { walk.id } else { none }
  Branch { flow: Flow(walk.steps, []), id }
}

// Sends another walker, once `next` has no more for the last one.
pub fn Branch.send(edit self, take start: Walker, cache: Cache) {
  proved require @is_on(cache.site), is_on(start, cache.site)
  claim @is_on(cache.site)

  if @id is some(id) {
    @replay = cache.recall_answers(:walk(id), start)
    if @replay is not none { return }
    @outing = Outing { id, start }
  }

  @flow.send(start)
}

pub fn Branch.next(edit self, edit cache: Cache) -> Walker? {
  proved require @is_on(cache.site)
  claim @is_on(cache.site), is_on(result, cache.site), identical(cache.site, old cache.site)

  if edit @replay is some(replay) { return replay.next() }
  if @ready.pop_front() is some(answer) { return answer }

  found = @flow.next(edit cache)
  if edit @outing is some(outing) and found is some(answer) { outing.answers.push(answer) }

  // A `has` may never ask again, so the answers are kept as soon as they're all known.
  if @flow.has_chosen() and @outing.take() is some(done) {
    while @flow.next(edit cache) is some(answer) { @ready.push_back(answer) }
    cache.keep_answers(:walk(done.id), done.start, done.answers + @ready.map(answer => answer))
  }

  found
}
