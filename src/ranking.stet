// Picks the walkers that could have the highest or the lowest number for a detail.
import ./script { Extreme }
import ./value { Number, Span }
import ./walker { Walker }
import ./site { Id }

// An entrant's number or range for the detail. A place has one for each layer that gives one.
data Score { entrant: Size, span: read Span }

// Whether a layer or the find in the walker's place has this span for the detail.
pub spec fn has_span(candidate: Walker, detail: Str, span: Span) -> Bool {
  dig = candidate.route.site
  any id: Id {
    dig.is_in(id, candidate.route.place())
      and dig.items[id].details.get(detail) is some(value)
      and value.span == span
  }
}

pub spec fn is_beyond(a: Span, b: Span, extreme: Extreme) -> Bool {
  if extreme is :highest { a.first.minus(b.last) > 0 } else { a.last.minus(b.first) < 0 }
}

// Whether it has a span that no entrant's goes beyond.
pub spec fn deserves_to_win(
  candidate: Walker,
  entrants: [Walker],
  extreme: Extreme,
  detail: Str,
) -> Bool {
  any mine: Span {
    has_span(candidate, detail, mine) and is_best(mine, entrants, extreme, detail)
  }
}

pub spec fn is_best(span: Span, entrants: [Walker], extreme: Extreme, detail: Str) -> Bool {
  every rival in entrants {
    every theirs: Span {
      if has_span(rival, detail, theirs) { not is_beyond(theirs, span, extreme) }
    }
  }
}

// Keeps all that tie, in their order. A walker that lacks the detail can't win.
pub fn winners(entrants: [Walker], extreme: Extreme, detail: Str) -> List<Walker> {
  claim every winner in result {
    any entrant in entrants {
      identical(winner, entrant) and deserves_to_win(entrant, entrants, extreme, detail)
    }
  }

  claim every entrant in entrants {
    if deserves_to_win(entrant, entrants, extreme, detail) {
      any winner in result { identical(winner, entrant) }
    }
  }

  scores = gather_scores(entrants, detail)
  var best = unbeaten(scores, extreme)

  prove every at, entrant in entrants {
    deserves_to_win(entrant, entrants, extreme, detail) == any score in best { score.entrant == at }
  }

  best.dedup_by(score => score.entrant)
  best.map(score => entrants[score.entrant])
}

spec fn could_be(span: Span, year: Number) -> Bool {
  span.first.minus(year) <= 0 and year.minus(span.last) <= 0
}

spec fn is_no_better(a: Number, b: Number, extreme: Extreme) -> Bool {
  if extreme is :highest { a.minus(b) <= 0 } else { b.minus(a) <= 0 }
}

// If a walker could be of some year, and everything that's ranked could be no newer than that, then
// it could be the newest, and isn't left out. The same goes for the oldest.
pub proof fn no_possible_winner_is_left_out(
  entrants: List<Walker>,
  at: Size,
  mine: Span,
  year: Number,
  extreme: Extreme,
) {
  require at < entrants.size, has_span(entrants[at], "year", mine), could_be(mine, year)
  require every rival in entrants {
    every theirs: Span {
      if has_span(rival, "year", theirs) {
        any its_year: Number {
          could_be(theirs, its_year) and is_no_better(its_year, year, extreme)
        }
      }
    }
  }

  claim if winners(entrants, extreme, "year") returns kept {
    any winner in kept { identical(winner, entrants[at]) }
  }

  prove every theirs: Span {
    every its_year: Number {
      if could_be(theirs, its_year) and is_no_better(its_year, year, extreme) {
        not is_beyond(theirs, mine, extreme)
      }
    }
  } by {
    a_possible_winner_is_not_beaten(mine, year, theirs, its_year, extreme)
  }

  prove is_best(mine, entrants, extreme, "year")
}

proof fn a_possible_winner_is_not_beaten(
  mine: Span,
  year: Number,
  theirs: Span,
  its_year: Number,
  extreme: Extreme,
) {
  require could_be(mine, year), could_be(theirs, its_year), is_no_better(its_year, year, extreme)
  claim not is_beyond(theirs, mine, extreme)

  if extreme is :highest {
    value.amounts_are_in_order(mine.last, year, theirs.first)
    value.amounts_are_in_order(year, its_year, theirs.first)
  } else {
    value.amounts_are_in_order(theirs.last, its_year, mine.first)
    value.amounts_are_in_order(its_year, year, mine.first)
  }
}

spec fn are_scores_of(scores: [Score], entrants: [Walker], count: Int, detail: Str) -> Bool {
  (every score in scores {
    score.entrant < entrants.size and has_span(entrants[score.entrant], detail, score.span)
  })
    and every at, entrant in entrants {
      every span: Span {
        if at < count and has_span(entrant, detail, span) {
          any score in scores { score.entrant == at and score.span == span }
        }
      }
    }
}

fn gather_scores(entrants: [Walker], detail: Str) -> List<Score> {
  claim are_scores_of(result, entrants, entrants.size, detail)

  var scores = List<Score>()
  for entrant, candidate in entrants {
    values = candidate.route.site.values(candidate.route.place(), detail)
    for value in values {
      invariant are_scores_of(scores, entrants, entrant, detail)

      span = value.span else panic("the parser only lets numbers be ranked")
      scores.push(Score { entrant, span })
    }
  }

  scores
}

fn beats(a: Span, b: Span, extreme: Extreme) -> Bool {
  claim result == is_beyond(a, b, extreme)

  match extreme {
    :highest => b.is_before(a)
    :lowest => a.is_before(b)
  }
}

// Whether `a` beats everything that `b` does, and perhaps more.
fn is_stronger(a: Span, b: Span, extreme: Extreme) -> Bool {
  match extreme {
    :highest => b.first.is_less(a.first)
    :lowest => a.last.is_less(b.last)
  }
}

fn unbeaten(scores: [Score], extreme: Extreme) -> List<Score> {
  // A score is kept exactly if no other beats it, and there's always a winner if there's a score.
  claim every score in scores {
    result.has(score) == every other in scores { not beats(other.span, score.span, extreme) }
  }

  claim every score in result { scores.has(score) }
  claim result.is_empty() == scores.is_empty()

  if scores.is_empty() { return [] }

  var best = 0
  for at, score in scores {
    invariant every earlier in scores[..at] {
      not is_stronger(earlier.span, scores[best].span, extreme)
    }

    if is_stronger(score.span, scores[best].span, extreme) { best = at }
  }

  scores.filter(score => not beats(scores[best].span, score.span, extreme))
}
