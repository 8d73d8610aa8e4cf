// The lowest scores with which the player has cleared one trail.
import ./score { Score }

// `unaided` only counts the clears that came before the first hint.
pub data Bests { overall: Score? = none, unaided: Score? = none }

// `hints` is how many have ever been taken on this trail.
pub fn Bests.after_clear(self, score: Score, hints: Int) -> Bests {
  claim result.takes_in(self, score, hints)

  Bests {
    overall: lower(@overall, score),
    unaided: if hints == 0 { some(lower(@unaided, score)) } else { @unaided },
  }
}

fn lower(best: Score?, score: Score) -> Score {
  if best is some(held) and held.points() <= score.points() { held } else { score }
}

// These are the earlier bests, with one more clear counted.
pub spec fn Bests.takes_in(self, earlier: Bests, clear: Score, hints: Int) -> Bool {
  is_lowest(@overall, earlier.overall, clear)
    and if hints == 0 {
      is_lowest(@unaided, earlier.unaided, clear)
    } else {
      @unaided == earlier.unaided
    }
}

spec fn is_lowest(best: Score?, earlier: Score?, clear: Score) -> Bool {
  (best == earlier or best == some(clear))
    and is_as_good(best, earlier)
    and is_as_good(best, some(clear))
}

pub spec fn Bests.are_no_worse_than(self, earlier: Bests) -> Bool {
  is_as_good(@overall, earlier.overall) and is_as_good(@unaided, earlier.unaided)
}

spec fn is_as_good(best: Score?, other: Score?) -> Bool {
  bar = other else return true
  best is some(score) and score.steps + 5 * score.knots <= bar.steps + 5 * bar.knots
}

test "points decide, and a tie keeps the earlier clear" {
  (first, tied, better) = (Score { steps: 10, knots: 1 }, Score { steps: 15 }, Score { steps: 14 })
  bests = Bests {}.after_clear(first, 0)
  expect bests == Bests { overall: first, unaided: first }
  expect bests.after_clear(tied, 0) == bests
  expect bests.after_clear(better, 0) == Bests { overall: better, unaided: better }
  expect bests.after_clear(better, 1) == Bests { overall: better, unaided: first }
}
