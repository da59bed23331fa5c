// Picks the walkers with the highest or the lowest number for a detail.
import ./script { Extreme }
import ./value { Number }
import ./walker { Walker }
import ./site { Id }

// A number that an entrant has for the detail. A place has one for each layer that gives one.
data Score { entrant: Size, number: Number }

// Whether a layer or the find in the walker's place has this number for the detail.
pub spec fn has_number(candidate: Walker, detail: Str, number: Number) -> Bool {
  dig = candidate.route.site
  any id: Id {
    dig.is_in(id, candidate.route.place())
      and dig.items[id].details.get(detail) is some(value)
      and value.number == number
  }
}

pub spec fn is_beyond(a: Number, b: Number, extreme: Extreme) -> Bool {
  if extreme is :highest { a.minus(b) > 0 } else { a.minus(b) < 0 }
}

// Whether it has a number that no entrant's goes beyond.
pub spec fn deserves_to_win(
  candidate: Walker,
  entrants: [Walker],
  extreme: Extreme,
  detail: Str,
) -> Bool {
  any mine: Number {
    has_number(candidate, detail, mine) and is_best(mine, entrants, extreme, detail)
  }
}

pub spec fn is_best(number: Number, entrants: [Walker], extreme: Extreme, detail: Str) -> Bool {
  every rival in entrants {
    every theirs: Number {
      if has_number(rival, detail, theirs) { not is_beyond(theirs, number, extreme) }
    }
  }
}

// Keeps all that tie, in their order. A walker that lacks the detail can't win.
pub fn winners(entrants: [Walker], extreme: Extreme, detail: Str) -> List<Walker> {
  claim every winner in result {
    any entrant in entrants {
      identical(winner, entrant) and deserves_to_win(entrant, entrants, extreme, detail)
    }
  }

  claim every entrant in entrants {
    if deserves_to_win(entrant, entrants, extreme, detail) {
      any winner in result { identical(winner, entrant) }
    }
  }

  scores = gather_scores(entrants, detail)
  var best = unbeaten(scores, extreme)

  prove every at, entrant in entrants {
    deserves_to_win(entrant, entrants, extreme, detail) == any score in best { score.entrant == at }
  }

  best.dedup_by(score => score.entrant)
  best.map(score => entrants[score.entrant])
}

spec fn are_scores_of(scores: [Score], entrants: [Walker], count: Int, detail: Str) -> Bool {
  (every score in scores {
    score.entrant < entrants.size and has_number(entrants[score.entrant], detail, score.number)
  })
    and every at, entrant in entrants {
      every number: Number {
        if at < count and has_number(entrant, detail, number) {
          any score in scores { score.entrant == at and score.number == number }
        }
      }
    }
}

fn gather_scores(entrants: [Walker], detail: Str) -> List<Score> {
  claim are_scores_of(result, entrants, entrants.size, detail)

  var scores = List<Score>()
  for entrant, candidate in entrants {
    values = candidate.route.site.values(candidate.route.place(), detail)
    for at, value in values {
      invariant are_scores_of(scores, entrants, entrant, detail)
      invariant every done in values[..at] {
        if done.number is some(number) { scores.has(Score { entrant, number }) }
      }

      number = value.number else panic("the parser only lets numbers be ranked")
      scores.push(Score { entrant, number })
    }
  }

  scores
}

fn beats(a: Number, b: Number, extreme: Extreme) -> Bool {
  claim result == is_beyond(a, b, extreme)

  match extreme {
    :highest => b.is_less(a)
    :lowest => a.is_less(b)
  }
}

fn unbeaten(scores: [Score], extreme: Extreme) -> List<Score> {
  // A score is kept exactly if no other beats it, and there's always a winner if there's a score.
  claim every score in scores {
    result.has(score) == every other in scores { not beats(other.number, score.number, extreme) }
  }

  claim every score in result { scores.has(score) }
  claim result.is_empty() == scores.is_empty()

  if scores.is_empty() { return [] }

  var best = 0
  for at, score in scores {
    invariant every earlier in scores[..at] {
      not beats(earlier.number, scores[best].number, extreme)
    }

    if beats(score.number, scores[best].number, extreme) { best = at }
  }

  scores.filter(score => not beats(scores[best].number, score.number, extreme))
}
