// Where a list of moves leads, and what it scores. Games and puzzles are held to this by claims.
import ./canyon { Canyon, Move }
import ./rules
import ./score { Score }

pub data Progress { canyon: Canyon, score: Score }

// Returns none if the move is refused. Only claims call this, so that it can't share a slip with
// the code that they check.
fn Progress.after(self, move: Move) -> Progress? {
  // The score is what an onlooker would count, who sees the mules and not the action.
  claim if result is some(next) {
    (before, after) = (@canyon.walkers, next.canyon.walkers)
    next.score.steps == @score.steps + (if rules.someone_steps(before, after) { 1 } else { 0 })
      and next.score.knots
        == @score.knots + (if rules.a_mule_is_tied_on(before, after) { 1 } else { 0 })
  }

  var canyon = copy @canyon
  action = canyon.play(move) catch _ { return none }
  Progress { canyon, score: @score.after(action) }
}

// This is none if any of the moves is refused.
pub spec fn reached(start: Canyon, moves: [Move]) -> Progress? {
  last = moves.last() else return Progress { canyon: start, score: Score { steps: 0, knots: 0 } }
  (try reached(start, moves[..moves.size - 1])).after(last)
}

pub proof fn earlier_moves_are_allowed(start: Canyon, moves: [Move], made: Size) {
  require reached(start, moves) is not none, made <= moves.size
  claim reached(start, moves[..made]) is not none
}
