// Picks the walkers with the highest or the lowest number for a detail.
import ./script { Extreme }
import ./value { Number }
import ./walker { Walker }

// A number that an entrant has for the detail. A place has one for each layer that gives one.
data Score { entrant: Size, number: Number }

// Keeps all that tie, in their order. A walker that has no number for the detail can't win.
pub fn winners(entrants: [Walker], extreme: Extreme, detail: Str) -> List<Walker> {
  claim every winner in result {
    any entrant in entrants { identical(winner, entrant) }
  }

  var scores = List<Score>()
  for entrant, candidate in entrants {
    for value in candidate.route.site.values(candidate.route.place(), detail) {
      if value.number is some(number) { scores.push(Score { entrant, number }) }
    }
  }

  var best = unbeaten(scores, extreme)
  best.dedup_by(score => score.entrant)
  best.map(score => entrants[score.entrant])
}

fn beats(a: Number, b: Number, extreme: Extreme) -> Bool {
  match extreme {
    :highest => b.is_less(a)
    :lowest => a.is_less(b)
  }
}

fn unbeaten(scores: [Score], extreme: Extreme) -> List<Score> {
  // A score is kept exactly if no other beats it, and there's always a winner if there's a score.
  claim every score in scores {
    result.has(score) == every other in scores { not beats(other.number, score.number, extreme) }
  }

  claim every score in result { scores.has(score) }
  claim result.is_empty() == scores.is_empty()

  if scores.is_empty() { return [] }

  var best = 0
  for at, score in scores {
    invariant 0 <= best < scores.size
    invariant every earlier in scores[..at] {
      not beats(earlier.number, scores[best].number, extreme)
    }

    if beats(score.number, scores[best].number, extreme) { best = at }
  }

  scores.filter(score => not beats(scores[best].number, score.number, extreme))
}
