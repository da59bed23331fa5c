// The walk inside an `either` or a `repeat`, which walkers take one after another.
import ./cache { Cache, Lookup }
import ./flow { Flow }
import ./plan { Nested, WalkId }
import ./site { Site }
import ./walker { Walker, is_on }

// A walk that chooses has to start afresh for each walker, so one inside another would multiply the
// work by the size of the site. But if it mentions no @name, its answers depend only on where it
// starts, and the cache keeps them for the next walker to start there.
pub type Branch {
  flow: Flow,
  id: WalkId?,             // the walk's, if its answers are to be kept
  lookup: Lookup? = none,  // in that case, what the cache has for the last walker
}

pub spec fn Branch.is_on(self, dig: Frozen<Site>) -> Bool {
  @flow.is_on(dig) and if @lookup is some(lookup) { lookup.is_on(dig) }
}

pub fn Branch.new(walk: Nested) -> Branch {
  claim every dig: Frozen<Site> { result.is_on(dig) }

  id: WalkId? = if plan.is_choosy(walk.steps) and walk.names.is_empty() { walk.id } else { none }
  Branch { flow: Flow(walk.steps, []), id }
}

// Sends another walker, once `next` has no more for the last one.
pub fn Branch.send(edit self, take start: Walker, cache: Cache) {
  proved require @is_on(cache.site), is_on(start, cache.site)
  claim @is_on(cache.site)

  if @id is some(id) { @lookup = cache.look_up_answers(:walk(id), start) }
  if @lookup is not :known(_) { @flow.send(start) }
}

pub fn Branch.next(edit self, edit cache: Cache) -> Walker? {
  proved require @is_on(cache.site)
  claim @is_on(cache.site), is_on(result, cache.site), identical(cache.site, old cache.site)

  if edit @lookup is :known(answers) { return answers.next() }

  found = @flow.next(edit cache)
  if edit @lookup is :unknown(recording) {
    if found is some(answer) { recording.add(answer) }

    // A `has` may never ask again, so the answers are kept as soon as the rest take no work. They
    // don't once a ranking or a `first` that ends the walk has had its last walker.
    if @flow.has_last_input_ended() {
      @lookup = :known(cache.finish_recording(recording, @flow.rest(edit cache)))
    }
  }

  found
}
