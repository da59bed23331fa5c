// Follows one link. That goes over all the links of a place, which each find of a hoard mustn't do,
// so the answers from a crowded place are kept.
import ./batch { Batch }
import ./cache { Cache }
import ./route { Way }
import ./site { Place, Site }
import ./walker { Walker, is_on }

// A layer with up to this many links is so quickly gone over that there's no need to keep the
// result.
const few_links = 64

pub fn is_crowded(dig: Site, place: Place) -> Bool {
  dig.members_of(place).any(id => dig.hops_from(id).size > few_links)
}

pub fn follow(ways: Frozen<List<Way>>, start: Walker, edit cache: Cache) -> Batch {
  proved require is_on(start, cache.site)
  claim result.is_on(cache.site), identical(cache.site, old cache.site)

  if not is_crowded(cache.site, start.route.place()) { return Batch.of(start.follow(ways)) }
  match cache.look_up_answers(:links(ways), start) {
    :known(answers) => answers
    :unknown(recording) => cache.finish_recording(recording, start.follow(ways))
  }
}
