// What the logbook keeps of one trail. The puzzle isn't here, since scouting finds it again.
import ./bests { Bests }
import ./canyon { Move }
import ./score { Score }
import ./walker { Id }

// `lost_after` is how many of the moves it took to reach a known dead end.
pub data SavedAttempt { moves: List<Move>, selected: Id, lost_after: Size? }

pub data Entry {
  par: Score,
  attempt: SavedAttempt,
  // What u would bring back. There's only one while `attempt` has no moves.
  before_restart: SavedAttempt?,
  is_clear: Bool,
  hints: Int,
  bests: Bests,
}

pub fn Entry.is_under_way(self) -> Bool { not @attempt.moves.is_empty() and not @is_clear }

pub fn Entry.has_best(self) -> Bool { @bests != Bests {} }
