// One attempt at one trail: the moves from its start, and what has come of them.
import ./canyon { Canyon, Move, Refusal }
import ./entry { SavedAttempt }
import ./history { Progress, reached }
import ./puzzle { Puzzle }
import ./score { Score }
import ./solver
import ./walker { Id, carrier }

// What there is to tell the player.
pub type Notice = refused(Refusal) | delivered(stop: u8) | went_home(Id) | stuck | too_tangled

// Searching this many, for a hint or a dead end, takes about a second.
pub const max_search_positions = 400_000

pub type Attempt {
  pub readonly puzzle: Puzzle,
  // The moves that haven't been undone, and the position and score that they lead to.
  pub readonly moves: List<Move> = [],
  pub readonly canyon: Canyon,
  pub readonly score: Score = Score {},
  // The handler whom the keys move.
  pub readonly selected: Id = carrier,
  // What came of the last key. A dead end outlasts that, so it's never here.
  news: Notice? = none,
  // How many of the moves it took to reach a position that a search found to be a dead end.
  lost_after: Size? = none,
  // A best way on from here, or empty if none is known. It saves searching again for each hint.
  plan: List<Move>,
}
  claim reached(@puzzle.start, @moves) == some(Progress { canyon: @canyon, score: @score })
  claim @news != :stuck
  claim if @lost_after is some(made) {
    made <= @moves.size and is_dead_end(@puzzle.start, @moves[..made])
  }

// A search from where these moves lead has tried everything, and not just given up.
spec fn is_dead_end(start: Canyon, moves: [Move]) -> Bool {
  reached(start, moves) is some(end)
    and any limit: Int { solver.solve(end.canyon, limit) is :impossible }
}

pub fn Attempt.new(take puzzle: Puzzle) -> Attempt {
  claim result.puzzle == puzzle and result.is_fresh()

  Attempt { canyon: puzzle.start, plan: puzzle.solution, puzzle }
}

// It's at its start, with Mae selected and no message.
pub spec fn Attempt.is_fresh(self) -> Bool {
  @moves.is_empty() and @selected == carrier and @news is none and @lost_after is none
}

// A dead end matters more than any news, except why a move has just been refused.
pub fn Attempt.notice(self) -> Notice? {
  claim if result is :stuck {
    @lost_after is some(made) and is_dead_end(@puzzle.start, @moves[..made])
  }

  if @lost_after is none or @news is :refused(_) { @news } else { :stuck }
}

// Call this before each key, so that a refusal hides a dead end for just one.
pub fn Attempt.recall_dead_end(edit self) {
  claim @differs_only_in_news(old self)

  if @lost_after is not none { @news = none }
}

pub spec fn Attempt.differs_only_in_news(self, earlier: Attempt) -> Bool {
  self == Attempt { ..earlier, news: @news }
}

// A move is added to the list if the canyon allows it.
pub spec fn Attempt.moves_with(self, move: Move) -> [Move] {
  if reached(@puzzle.start, @moves + [move]) is none { @moves } else { @moves + [move] }
}

// Returns whether the move was made.
pub fn Attempt.play(edit self, move: Move) -> Bool {
  claim @moves == (old self).moves_with(move) and @puzzle == old @puzzle
  claim result == (@moves.size > (old @moves).size)

  next_stop = @canyon.next_stop()
  action = @canyon.play(move) catch refusal {
    @news = :refused(refusal)
    return false
  }

  @moves.push(move)
  if @plan.first() == move { @plan.remove(0) } else { @plan.clear() }
  @score = @score.after(action)
  @selected = move.handler
  @news = none
  if next_stop is some(stop) and not @canyon.is_waiting(stop) { @news = :delivered(stop) }
  if not @canyon.has_handler(move.handler) {
    @select_next()
    @news = :went_home(move.handler)
  }

  true
}

// Call this after a move. Only one that takes somebody off the trail can lead into a dead end,
// since any other can be walked back.
pub fn Attempt.check_for_dead_end(edit self, max_positions: Int) {
  if @news is :delivered(_) | :went_home(_) { @look_ahead(max_positions) }
}

// Returns the next move of a best solution from here, or else leaves a notice of why it can't.
pub fn Attempt.find_best_move(edit self, max_positions: Int) -> Move? {
  // A key that's held down mustn't repeat a search that has just failed.
  if @news is :too_tangled { return none }
  @look_ahead(max_positions)
  if @plan.is_empty() and @lost_after is none and not @canyon.is_clear() { @news = :too_tangled }
  @plan.first()
}

// Searches for a way on, unless there's known to be one or none.
fn Attempt.look_ahead(edit self, max_positions: Int) {
  claim self == Attempt { ..old self, plan: @plan, lost_after: @lost_after }

  if not @plan.is_empty() or @lost_after is not none { return }
  match solver.solve(@canyon, max_positions) {
    :solved(moves) => @plan = moves
    :impossible => @lost_after = @moves.size
    :gave_up => {}
  }
}

pub fn Attempt.select_next(edit self) {
  claim @moves == old @moves and @puzzle == old @puzzle

  handlers = @canyon.handlers()
  @selected = handlers.first_where(id => id > @selected) else handlers.first() else return
  @news = none
}

pub fn Attempt.select(edit self, handler: Id) {
  if @canyon.has_handler(handler) { @selected = handler }
  @news = none
}

// Takes back the last move and its cost, and selects the handler who made it.
pub fn Attempt.undo(edit self) {
  claim @moves == (old @moves)[..max((old @moves).size - 1, 0)] and @puzzle == old @puzzle

  var kept = copy @moves
  last = kept.pop() else return
  lost_after = @lost_after
  self = Attempt.replayed(@puzzle, kept)
  (@selected, @news) = (last.handler, none)
  if lost_after is some(made) and made <= kept.size { @lost_after = made }
}

// A new attempt with these moves made in it, apart from any that are refused.
fn Attempt.replayed(puzzle: Puzzle, moves: [Move]) -> Attempt {
  spec are_allowed = reached(puzzle.start, moves) is not none
  claim result.puzzle == puzzle and result.lost_after is none
  claim if are_allowed { result.moves == moves }

  prove every made in 0..=moves.size {
    if are_allowed { reached(puzzle.start, moves[..made]) is not none }
  } by {
    if are_allowed { history.earlier_moves_are_allowed(puzzle.start, moves, made) }
  }

  var attempt = Attempt.new(copy puzzle)
  for made, move in moves {
    invariant if are_allowed { attempt.moves == moves[..made] }

    prove if are_allowed { attempt.moves + [move] == moves[..made + 1] }
    _ = attempt.play(move)
  }

  attempt
}

pub fn Attempt.saved(self) -> SavedAttempt {
  SavedAttempt { moves: @moves, selected: @selected, lost_after: @lost_after }
}

// Returns none if these moves can't have been made on this puzzle.
pub fn Attempt.resume(puzzle: Puzzle, saved: SavedAttempt) -> Attempt? {
  var attempt = Attempt.replayed(puzzle, saved.moves)
  if attempt.moves != saved.moves { return none }
  attempt.select(saved.selected)

  // A file's word isn't taken for a dead end. The search that found it finds it again.
  if saved.lost_after is some(made) and made <= attempt.moves.size {
    lost = Attempt.replayed(puzzle, attempt.moves[..made])
    if solver.solve(lost.canyon, max_search_positions) is :impossible { attempt.lost_after = made }
  }

  attempt
}
