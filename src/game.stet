// One player's attempt at one trail. This module knows nothing about the screen.
import ./canyon { Canyon, Command, Move, Refusal }
import ./history { Progress, reached }
import ./puzzle { Puzzle }
import ./score { Score }
import ./solver
import ./walker { Id, carrier }

// What there is to tell the player about their last key.
pub type Notice = refused(Refusal) | delivered(stop: u8) | went_home(Id) | stuck | too_tangled

// Searching this many for a hint takes about a second.
const max_hint_positions = 400_000

pub type Game {
  pub readonly puzzle: Puzzle,
  // The moves that haven't been undone, and the position and score that they lead to.
  pub readonly moves: List<Move> = [],
  pub readonly canyon: Canyon,
  pub readonly score: Score = Score {},
  // The handler whom the keys move.
  pub readonly selected: Id = carrier,
  pub readonly notice: Notice? = none,
  // Undoing and restarting don't take back a hint, since the player has seen it.
  pub readonly hints: Int = 0,
  // A best way on from here, or empty if none is known. It saves searching again for each hint.
  plan: List<Move>,
  // The attempt that a restart put aside, which undo brings back until a move is made.
  before_restart: Frozen<Game>? = none,
}
  claim reached(@puzzle.start, @moves) == some(Progress { canyon: @canyon, score: @score })
  claim if @before_restart is some(attempt) { @moves.is_empty() and attempt.puzzle == @puzzle }

pub fn Game.new(take puzzle: Puzzle) -> Game {
  claim result.puzzle == puzzle and result.moves.is_empty() and result.hints == 0

  Game { canyon: puzzle.start, plan: puzzle.solution, puzzle }
}

// A move is added to the list if the canyon allows it.
spec fn Game.moves_with(self, move: Move) -> [Move] {
  if reached(@puzzle.start, @moves + [move]) is none { @moves } else { @moves + [move] }
}

// Only a move gives up the attempt that a restart put aside.
spec fn Game.keeps_attempt_aside(self, earlier: Game) -> Bool {
  @moves.size > earlier.moves.size or @before_restart == earlier.before_restart
}

pub fn Game.command(edit self, command: Command) {
  claim @moves == (old self).moves_with(Move { handler: old @selected, command })
  claim @puzzle == old @puzzle and @hints == old @hints and @keeps_attempt_aside(old self)

  @play(Move { handler: @selected, command })
}

fn Game.play(edit self, move: Move) {
  claim @moves == (old self).moves_with(move)
  claim @puzzle == old @puzzle and @hints == old @hints and @keeps_attempt_aside(old self)

  next_stop = @canyon.next_stop()
  action = @canyon.play(move) catch refusal {
    @notice = :refused(refusal)
    return
  }

  @before_restart = none
  @moves.push(move)
  if @plan.first() == move { @plan.remove(0) } else { @plan.clear() }
  @score = @score.after(action)
  @selected = move.handler
  @notice = none
  if next_stop is some(stop) and not @canyon.is_waiting(stop) { @notice = :delivered(stop) }
  if not @canyon.has_handler(move.handler) {
    @select_next()
    @notice = :went_home(move.handler)
  }
}

pub fn Game.select_next(edit self) {
  claim @moves == old @moves
  claim @puzzle == old @puzzle and @hints == old @hints and @keeps_attempt_aside(old self)

  handlers = @canyon.handlers()
  @selected = handlers.first_where(id => id > @selected) else handlers.first() else return
  @notice = none
}

// Takes back the last move and its cost, and selects the handler who made it. After a restart, it
// takes back the restart instead.
pub fn Game.undo(edit self) {
  claim if old @before_restart is some(attempt) {
    self == Game { ..attempt.value, hints: @hints }
  } else {
    @moves == (old @moves)[..max((old @moves).size - 1, 0)]
  }

  claim @puzzle == old @puzzle and @hints == old @hints

  if @before_restart.take() is some(attempt) {
    self = Game { ..attempt.value, hints: @hints }
    return
  }

  var kept = copy @moves
  last = kept.pop() else return
  prove every made in 0..=kept.size { reached(@puzzle.start, kept[..made]) is not none } by {
    history.earlier_moves_are_allowed(@puzzle.start, kept, made)
  }

  self = Game { ..Game.new(@puzzle), hints: @hints }
  for made, move in kept {
    // None of these is refused, since each was allowed the first time.
    invariant @moves == kept[..made]

    prove @moves + [move] == kept[..made + 1]
    @play(move)
  }

  (@selected, @notice) = (last.handler, none)
}

pub fn Game.restart(edit self) {
  claim @moves.is_empty()
  claim if (old @moves).is_empty() { self == old self }
  claim @puzzle == old @puzzle and @hints == old @hints

  if @moves.is_empty() { return }
  attempt = Frozen.of(self)
  self = Game { ..Game.new(attempt.puzzle), hints: attempt.hints, before_restart: attempt }
}

// A slip onto the restart key costs nothing, in any game. This is a function, which nothing calls,
// because a claim can't make calls that edit.
pub fn restart_loses_nothing(game: Game) -> Bool {
  claim result

  var slipped = copy game
  slipped.restart()
  if not game.moves.is_empty() { slipped.undo() }
  slipped == game
}

// Makes the next move of a best solution from here, or says why it can't.
pub fn Game.hint(edit self, max_positions: Int = max_hint_positions) {
  claim @puzzle == old @puzzle
    and (old @moves).is_prefix_of(@moves)
    and @keeps_attempt_aside(old self)

  // A hint makes at most one move, and never without being counted.
  claim @moves.size - (old @moves).size <= @hints - old @hints <= 1

  // A key that's held down mustn't repeat a search that has just failed.
  if @plan.is_empty() and not @notice is :stuck | :too_tangled {
    match solver.solve(@canyon, max_positions) {
      :solved(moves) => @plan = moves
      :impossible => @notice = :stuck
      :gave_up => @notice = :too_tangled
    }
  }

  if @plan.first() is some(move) {
    @hints += 1
    @play(move)
  }
}
