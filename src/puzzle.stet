// A trail that can be offered to a player, because it comes with its solution.
import ./canyon { Canyon, Move }
import ./history { Progress, reached }
import ./score { Score }

pub type Puzzle {
  pub readonly start: Canyon,
  pub readonly solution: List<Move>,
  pub readonly par: Score,
}
  // Every trail offered has been solved, by the player's own rules, and par is that solution's
  // score.
  claim replay(@start, @solution) == some(@par)
  // So a game that's played with these moves ends at par, with nobody left on the trail.
  claim is_solved_by(@start, @solution, @par)

spec fn is_solved_by(start: Canyon, moves: [Move], score: Score) -> Bool {
  reached(start, moves) is some(end)
    and end.score == score
    and every walker in end.canyon.walkers { walker.is_gone }
}

// Returns none unless the moves solve the trail. The solver's word isn't taken for it.
pub fn Puzzle.checked(take start: Canyon, take solution: List<Move>) -> Puzzle? {
  par = try replay(start, solution)
  Puzzle { start, solution, par }
}

// Returns whether a player would see no difference. The order of a trail's ledges doesn't show.
pub fn Puzzle.is_same_as(self, other: Puzzle) -> Bool {
  (mine, theirs) = (@start.trail, other.start.trail)
  @start.walkers == other.start.walkers
    and mine.length == theirs.length
    and mine.stops == theirs.stops
    and Set.of(mine.ledges) == Set.of(theirs.ledges)
}

// Returns the score of these moves, if each is allowed and together they clear the canyon.
fn replay(start: Canyon, moves: [Move]) -> Score? {
  claim if result is some(total) { is_solved_by(start, moves, total) }

  var canyon = copy start, score = Score {}
  for made, move in moves {
    invariant reached(start, moves[..made]) == some(Progress { canyon, score })

    action = canyon.play(move) catch _ { return none }
    score = score.after(action)
  }

  if canyon.is_clear() { score } else { none }
}
