// One player's attempt at one trail. This module knows nothing about the screen.
import ./canyon { Canyon, Command, Move, Refusal }
import ./puzzle { Puzzle }
import ./score { Score }
import ./walker { Id, carrier }

// What there is to tell the player about their last key.
pub type Notice = refused(Refusal) | delivered(stop: u8) | went_home(Id)

pub type Game {
  pub readonly puzzle: Puzzle,
  // The moves that haven't been undone, and the position and score that they lead to.
  pub readonly moves: List<Move> = [],
  pub readonly canyon: Canyon,
  pub readonly score: Score = Score {},
  // The handler whom the keys move.
  pub readonly selected: Id = carrier,
  pub readonly notice: Notice? = none,
}

pub fn Game.new(take puzzle: Puzzle) -> Game { Game { canyon: puzzle.start, puzzle } }

pub fn Game.command(edit self, command: Command) { @play(Move { handler: @selected, command }) }

fn Game.play(edit self, move: Move) {
  next_stop = @canyon.next_stop()
  action = @canyon.play(move) catch refusal {
    @notice = :refused(refusal)
    return
  }

  @moves.push(move)
  @score = @score.after(action)
  @selected = move.handler
  @notice = none
  if next_stop is some(stop) and not @canyon.is_waiting(stop) { @notice = :delivered(stop) }
  if not @canyon.has_handler(move.handler) {
    @select_next()
    @notice = :went_home(move.handler)
  }
}

pub fn Game.select_next(edit self) {
  handlers = @canyon.handlers()
  @selected = handlers.first_where(id => id > @selected) else handlers.first() else return
  @notice = none
}

// Takes back the last move and its cost, and selects the handler who made it.
pub fn Game.undo(edit self) {
  var kept = copy @moves
  last = kept.pop() else return
  @restart()
  for move in kept { @play(move) }
  (@selected, @notice) = (last.handler, none)
}

pub fn Game.restart(edit self) { self = Game.new(@puzzle) }
