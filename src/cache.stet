// Keeps the work of one walker for the next, for as long as one question runs. Without that, every
// level of nesting would multiply the work by the size of the site.
part kept_answers, kept_verdicts

import ./batch { Batch, KeptAnswers, are_kept_on }
import ./plan { Nested, WalkId }
import ./route { Detour, Way }
import ./site { Id, Site }
import ./walker { State, Walker, are_on, is_on }

// It's for the walks of one plan, since another plan's have the same ids.
pub type Cache {
  pub readonly site: Frozen<Site>,
  verdicts: Map<Inquiry, Verdict> = Map(),
  walked: Set<(Source, Id)> = Set(),  // each source of answers, with the starts that it has had
  answers: Map<(Source, Id), KeptAnswers> = Map(),
  room_for_moves: Int = max_kept_moves,
}
  claim every _, kept in @answers { are_kept_on(kept.value, @site) }
  claim every _, verdict in @verdicts {
    if verdict is :met(detours) {
      every detour in detours { identical(detour.site, @site) }
    }
  }

pub fn Cache.new(dig: Frozen<Site>) -> Cache { Cache { site: dig } }
