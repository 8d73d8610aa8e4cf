// The player's game on one trail: their attempt, and what outlasts attempts. This module knows
// nothing about the screen.
import ./attempt { Attempt, max_search_positions }
import ./bests { Bests }
import ./canyon { Command, Move }
import ./entry { Entry }
import ./puzzle { Puzzle }
import ./solver

pub type Game {
  pub readonly attempt: Attempt,
  // The attempt that a restart put aside, which undo brings back until a move is made.
  before_restart: Frozen<Attempt>? = none,
  // Undoing and restarting don't take back a hint, since the player has seen it.
  pub readonly hints: Int = 0,
  // Nor do they take back a clear.
  pub readonly bests: Bests = Bests {},
}
  claim if @before_restart is some(aside) {
    @attempt.moves.is_empty() and not aside.moves.is_empty() and aside.puzzle == @attempt.puzzle
  }

// `hints` is how many were taken on this trail before it was struck off.
pub fn Game.new(take puzzle: Puzzle, hints: Int = 0) -> Game {
  claim result.attempt.puzzle == puzzle and result.is_fresh() and result.hints == hints
  claim result.bests == Bests {}

  Game { attempt: Attempt.new(puzzle), hints }
}

pub fn Game.is_clear(self) -> Bool { @attempt.canyon.is_clear() }

// Its attempt is fresh, and there's nothing for undo to bring back.
pub spec fn Game.is_fresh(self) -> Bool { @attempt.is_fresh() and @before_restart is none }

spec fn Game.keeps_puzzle_and_hints(self, earlier: Game) -> Bool {
  @attempt.puzzle == earlier.attempt.puzzle and @hints == earlier.hints
}

spec fn Game.has_moved_since(self, earlier: Game) -> Bool {
  @attempt.moves.size > earlier.attempt.moves.size
}

// Only a move gives up the attempt that a restart put aside.
spec fn Game.keeps_attempt_aside(self, earlier: Game) -> Bool {
  @has_moved_since(earlier) or @before_restart == earlier.before_restart
}

// Only a move that clears the trail can change a best, and it counts with the score that it made.
spec fn Game.has_earned_bests(self, earlier: Game) -> Bool {
  if @has_moved_since(earlier) and @attempt.canyon.is_clear() {
    @bests.takes_in(earlier.bests, @attempt.score, @hints)
  } else {
    @bests == earlier.bests
  }
}

// No best has got worse, and none has been called unaided with a hint on the count.
spec fn Game.keeps_bests_honest(self, earlier: Game) -> Bool {
  @bests.are_no_worse_than(earlier.bests)
    and (@hints == 0 or @bests.unaided == earlier.bests.unaided)
}

pub fn Game.command(edit self, command: Command, max_positions: Int = max_search_positions) {
  claim @attempt.moves
    == (old @attempt).moves_with(Move { handler: old @attempt.selected, command })
  claim @keeps_puzzle_and_hints(old self) and @keeps_attempt_aside(old self)
  claim @has_earned_bests(old self) and @keeps_bests_honest(old self)

  @play(Move { handler: @attempt.selected, command })
  @attempt.check_for_dead_end(max_positions)
}

// Makes the next move of a best solution from here, or says why it can't.
pub fn Game.hint(edit self, max_positions: Int = max_search_positions) {
  claim @attempt.puzzle == old @attempt.puzzle
    and (old @attempt.moves).is_prefix_of(@attempt.moves)
    and @keeps_attempt_aside(old self)

  // A hint makes at most one move, and never without being counted.
  claim @attempt.moves.size - (old @attempt.moves).size <= @hints - old @hints <= 1
  claim @has_earned_bests(old self) and @keeps_bests_honest(old self)

  move = @attempt.find_best_move(max_positions) else return
  @hints += 1
  @play(move)
}

fn Game.play(edit self, move: Move) {
  claim @attempt.moves == (old @attempt).moves_with(move)
  claim @keeps_puzzle_and_hints(old self) and @keeps_attempt_aside(old self)
  claim @has_earned_bests(old self)

  if not @attempt.play(move) { return }
  @before_restart = none
  if @attempt.canyon.is_clear() { @bests = @bests.after_clear(@attempt.score, @hints) }
}

pub fn Game.select_next(edit self) {
  claim @attempt.moves == old @attempt.moves and @bests == old @bests
  claim @keeps_puzzle_and_hints(old self) and @keeps_attempt_aside(old self)

  @attempt.select_next()
}

pub fn Game.recall_dead_end(edit self) {
  claim self == Game { ..old self, attempt: @attempt }
  claim @attempt.differs_only_in_news(old @attempt)

  @attempt.recall_dead_end()
}

// Takes back the last move, or else a restart that no move has followed.
pub fn Game.undo(edit self) {
  claim if old @before_restart is some(aside) {
    @attempt == aside.value and @before_restart is none
  } else {
    @attempt.moves == (old @attempt.moves)[..max((old @attempt.moves).size - 1, 0)]
  }

  claim @keeps_puzzle_and_hints(old self) and @bests == old @bests

  if @before_restart.take() is some(aside) { @attempt = aside.value } else { @attempt.undo() }
}

pub fn Game.restart(edit self) {
  claim @attempt.moves.is_empty()
  claim if (old @attempt.moves).is_empty() { self == old self }
  claim @keeps_puzzle_and_hints(old self) and @bests == old @bests

  if @attempt.moves.is_empty() { return }
  fresh = Attempt.new(copy @attempt.puzzle)
  @before_restart = Frozen.of(replace(edit @attempt, fresh))
}

// Unlike a restart, this leaves nothing for undo to bring back.
pub fn Game.strike_off(edit self) {
  (@attempt, @before_restart) = (Attempt.new(copy @attempt.puzzle), none)
}

pub fn Game.entry(self) -> Entry {
  Entry {
    par: @attempt.puzzle.par,
    attempt: @attempt.saved(),
    before_restart: @before_restart.map(aside => aside.value.saved()),
    is_clear: @is_clear(),
    hints: @hints,
    bests: @bests,
  }
}

// Takes up a game from an earlier run. Returns none if the entry can't have come from this puzzle.
pub fn Game.resume(puzzle: Puzzle, entry: Entry) -> Game? {
  claim if result is some(game) { game.hints == entry.hints and game.bests == entry.bests }
  claim solver.solve.calls.size <= 1
  claim before solver.solve(_, max_positions) { max_positions <= max_search_positions }

  if entry.par != puzzle.par { return none }
  attempt = try Attempt.resume(puzzle, entry.before_restart else entry.attempt)
  var game = Game { attempt, hints: entry.hints, bests: entry.bests }
  if entry.before_restart is not none {
    game.restart()
    game.attempt.select(entry.attempt.selected)
  }

  game
}

// A slip onto the restart key costs nothing, in any game. This is a function, which nothing calls,
// because a claim can't make calls that edit.
pub fn restart_loses_nothing(game: Game) -> Bool {
  claim result

  var slipped = copy game
  slipped.restart()
  if not game.attempt.moves.is_empty() { slipped.undo() }
  slipped == game
}

// Quitting costs nothing, in any game. Like `restart_loses_nothing`, this is only here to be
// proved.
pub fn resuming_loses_nothing(game: Game) -> Bool {
  claim result

  resumed = Game.resume(game.attempt.puzzle, game.entry()) else return false
  (now, was) = (resumed.attempt, game.attempt)
  (now.moves, now.canyon, now.score) == (was.moves, was.canyon, was.score)
    and (resumed.hints, resumed.bests) == (game.hints, game.bests)
    and resumed.before_restart?.moves == game.before_restart?.moves
}
