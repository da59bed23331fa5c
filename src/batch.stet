// All the answers that one walker gets from a link or a nested walk, to be given one at a time.
import ./route { Detour }
import ./site { Site }
import ./walker { Walker, are_on, is_on }

pub type Batch = found(Deque<Walker>) | replayed(Replay)

pub fn Batch.of(take answers: List<Walker>) -> Batch {
  claim every dig: Frozen<Site> {
    if are_on(old answers, dig) { result.is_on(dig) }
  }

  :found(Deque.of(answers))
}

// Gives this walker the answers that another had from the same layer or find.
pub fn Batch.replay(take start: Walker, kept: KeptAnswers) -> Batch {
  proved require are_kept_on(kept.value, start.route.site)
  claim result.is_on(old start.route.site)

  :replayed(Replay { start, kept })
}

pub spec fn Batch.is_on(self, dig: Frozen<Site>) -> Bool {
  match self {
    :found(answers) => are_on(answers.items(), dig)
    :replayed(replay) => replay.start.route.is_on(dig)
  }
}

pub fn Batch.next(edit self) -> Walker? {
  claim every dig: Frozen<Site> {
    if (old self).is_on(dig) { @is_on(dig) and is_on(result, dig) }
  }

  match edit self {
    :found(answers) => answers.pop_front()
    :replayed(replay) => replay.next()
  }
}

// The moves that led to each answer, or none for one that didn't move.
pub type KeptAnswers = Frozen<List<Detour?>>

pub spec fn are_kept_on(kept: [Detour?], dig: Frozen<Site>) -> Bool {
  every moves in kept {
    if moves is some(detour) { identical(detour.site, dig) }
  }
}

// Makes each walker when it's asked for, so that those which aren't cost nothing.
pub type Replay { start: Walker, kept: KeptAnswers, given: Size = 0 }
  claim are_kept_on(@kept.value, @start.route.site)

fn Replay.next(edit self) -> Walker? {
  claim identical(@start, old @start), is_on(result, @start.route.site)

  if @given == @kept.size { return none }
  @given += 1
  detour = @kept[@given - 1] else return @start
  @start.with_detour(detour) else panic("a walk with no @name only goes back to its own stops")
}
