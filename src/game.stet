// One player's attempt at one trail. This module knows nothing about the screen.
import ./canyon { Canyon, Command, Move, Refusal }
import ./puzzle { Puzzle }
import ./score { Score }
import ./solver
import ./walker { Id, carrier }

// What there is to tell the player about their last key.
pub type Notice = refused(Refusal) | delivered(stop: u8) | went_home(Id) | stuck | too_tangled

// Searching this many for a hint takes about a second.
const max_hint_positions = 400_000

pub type Game {
  pub readonly puzzle: Puzzle,
  // The moves that haven't been undone, and the position and score that they lead to.
  pub readonly moves: List<Move> = [],
  pub readonly canyon: Canyon,
  pub readonly score: Score = Score {},
  // The handler whom the keys move.
  pub readonly selected: Id = carrier,
  pub readonly notice: Notice? = none,
  // Undoing and restarting don't take back a hint, since the player has seen it.
  pub readonly hints: Int = 0,
  // A best way on from here, or empty if none is known. It saves searching again for each hint.
  plan: List<Move>,
}

pub fn Game.new(take puzzle: Puzzle) -> Game {
  Game { canyon: puzzle.start, plan: puzzle.solution, puzzle }
}

pub fn Game.command(edit self, command: Command) { @play(Move { handler: @selected, command }) }

fn Game.play(edit self, move: Move) {
  next_stop = @canyon.next_stop()
  action = @canyon.play(move) catch refusal {
    @notice = :refused(refusal)
    return
  }

  @moves.push(move)
  if @plan.first() == move { @plan.remove(0) } else { @plan.clear() }
  @score = @score.after(action)
  @selected = move.handler
  @notice = none
  if next_stop is some(stop) and not @canyon.is_waiting(stop) { @notice = :delivered(stop) }
  if not @canyon.has_handler(move.handler) {
    @select_next()
    @notice = :went_home(move.handler)
  }
}

pub fn Game.select_next(edit self) {
  handlers = @canyon.handlers()
  @selected = handlers.first_where(id => id > @selected) else handlers.first() else return
  @notice = none
}

// Takes back the last move and its cost, and selects the handler who made it.
pub fn Game.undo(edit self) {
  var kept = copy @moves
  last = kept.pop() else return
  @restart()
  for move in kept { @play(move) }
  (@selected, @notice) = (last.handler, none)
}

pub fn Game.restart(edit self) { self = Game { ..Game.new(@puzzle), hints: @hints } }

// Makes the next move of a best solution from here, or says why it can't.
pub fn Game.hint(edit self, max_positions: Int = max_hint_positions) {
  // A key that's held down mustn't repeat a search that has just failed.
  if @plan.is_empty() and not @notice is :stuck | :too_tangled {
    match solver.solve(@canyon, max_positions) {
      :solved(moves) => @plan = moves
      :impossible => @notice = :stuck
      :gave_up => @notice = :too_tangled
    }
  }

  if @plan.first() is some(move) {
    @hints += 1
    @play(move)
  }
}
