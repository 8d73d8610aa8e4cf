// One player's attempt at one trail. This module knows nothing about the screen.
import ./bests { Bests }
import ./canyon { Canyon, Command, Move, Refusal }
import ./entry { SavedAttempt, Entry }
import ./history { Progress, reached }
import ./puzzle { Puzzle }
import ./score { Score }
import ./solver
import ./walker { Id, carrier }

// What there is to tell the player.
pub type Notice = refused(Refusal) | delivered(stop: u8) | went_home(Id) | stuck | too_tangled

// Searching this many, for a hint or a dead end, takes about a second.
const max_search_positions = 400_000

pub type Game {
  pub readonly puzzle: Puzzle,
  // The moves that haven't been undone, and the position and score that they lead to.
  pub readonly moves: List<Move> = [],
  pub readonly canyon: Canyon,
  pub readonly score: Score = Score {},
  // The handler whom the keys move.
  pub readonly selected: Id = carrier,
  // What came of the last key. A dead end outlasts that, so it's never here.
  news: Notice? = none,
  // How many of the moves it took to reach a position that a search found to be a dead end.
  lost_after: Size? = none,
  // Undoing and restarting don't take back a hint, since the player has seen it.
  pub readonly hints: Int = 0,
  // Nor do they take back a clear.
  pub readonly bests: Bests = Bests {},
  // A best way on from here, or empty if none is known. It saves searching again for each hint.
  plan: List<Move>,
  // The attempt that a restart put aside, which undo brings back until a move is made.
  before_restart: Frozen<Game>? = none,
}
  claim reached(@puzzle.start, @moves) == some(Progress { canyon: @canyon, score: @score })
  claim if @before_restart is some(attempt) {
    @moves.is_empty() and not attempt.moves.is_empty() and attempt.puzzle == @puzzle
  }
  claim @news != :stuck
  claim if @lost_after is some(made) {
    made <= @moves.size and is_dead_end(@puzzle.start, @moves[..made])
  }

// A search from where these moves lead has tried everything, and not just given up.
spec fn is_dead_end(start: Canyon, moves: [Move]) -> Bool {
  reached(start, moves) is some(end)
    and any limit: Int { solver.solve(end.canyon, limit) is :impossible }
}

// `hints` is how many were taken on this trail before it was struck off.
pub fn Game.new(take puzzle: Puzzle, hints: Int = 0) -> Game {
  claim result.puzzle == puzzle and result.moves.is_empty() and result.hints == hints
  claim result.bests == Bests {}

  Game { canyon: puzzle.start, plan: puzzle.solution, puzzle, hints }
}

// A dead end matters more than any news, except why a move has just been refused.
pub fn Game.notice(self) -> Notice? {
  claim if result is :stuck {
    @lost_after is some(made) and is_dead_end(@puzzle.start, @moves[..made])
  }

  if @lost_after is none or @news is :refused(_) { @news } else { :stuck }
}

// Call this before each key, so that a refusal hides a dead end for just one.
pub fn Game.recall_dead_end(edit self) {
  claim self == Game { ..old self, news: @news }

  if @lost_after is not none { @news = none }
}

// A move is added to the list if the canyon allows it.
spec fn Game.moves_with(self, move: Move) -> [Move] {
  if reached(@puzzle.start, @moves + [move]) is none { @moves } else { @moves + [move] }
}

// Only a move gives up the attempt that a restart put aside.
spec fn Game.keeps_attempt_aside(self, earlier: Game) -> Bool {
  @moves.size > earlier.moves.size or @before_restart == earlier.before_restart
}

// Only a move that clears the trail can change a best, and it counts with the score that it made.
spec fn Game.has_earned_bests(self, earlier: Game) -> Bool {
  if @moves.size > earlier.moves.size and @canyon.is_clear() {
    @bests.takes_in(earlier.bests, @score, @hints)
  } else {
    @bests == earlier.bests
  }
}

// No best has got worse, and none has been called unaided with a hint on the count.
spec fn Game.keeps_bests_honest(self, earlier: Game) -> Bool {
  @bests.are_no_worse_than(earlier.bests)
    and (@hints == 0 or @bests.unaided == earlier.bests.unaided)
}

pub fn Game.command(edit self, command: Command, max_positions: Int = max_search_positions) {
  claim @moves == (old self).moves_with(Move { handler: old @selected, command })
  claim @puzzle == old @puzzle and @hints == old @hints and @keeps_attempt_aside(old self)
  claim @has_earned_bests(old self) and @keeps_bests_honest(old self)

  @play(Move { handler: @selected, command })

  // Any other move can be walked back, so it can't lead into a dead end.
  if @news is :delivered(_) | :went_home(_) { @look_ahead(max_positions) }
}

// Searches for a way on, unless there's known to be one or none.
fn Game.look_ahead(edit self, max_positions: Int) {
  claim self == Game { ..old self, plan: @plan, lost_after: @lost_after }

  if not @plan.is_empty() or @lost_after is not none { return }
  match solver.solve(@canyon, max_positions) {
    :solved(moves) => @plan = moves
    :impossible => @lost_after = @moves.size
    :gave_up => {}
  }
}

fn Game.play(edit self, move: Move) {
  claim @moves == (old self).moves_with(move)
  claim @puzzle == old @puzzle and @hints == old @hints and @keeps_attempt_aside(old self)
  claim @has_earned_bests(old self)

  next_stop = @canyon.next_stop()
  action = @canyon.play(move) catch refusal {
    @news = :refused(refusal)
    return
  }

  @before_restart = none
  @moves.push(move)
  if @plan.first() == move { @plan.remove(0) } else { @plan.clear() }
  @score = @score.after(action)
  if @canyon.is_clear() { @bests = @bests.after_clear(@score, @hints) }
  @selected = move.handler
  @news = none
  if next_stop is some(stop) and not @canyon.is_waiting(stop) { @news = :delivered(stop) }
  if not @canyon.has_handler(move.handler) {
    @select_next()
    @news = :went_home(move.handler)
  }
}

pub fn Game.select_next(edit self) {
  claim @moves == old @moves
  claim @puzzle == old @puzzle and @hints == old @hints and @keeps_attempt_aside(old self)
  claim @bests == old @bests

  handlers = @canyon.handlers()
  @selected = handlers.first_where(id => id > @selected) else handlers.first() else return
  @news = none
}

// Takes back the last move and its cost, and selects the handler who made it. After a restart, it
// takes back the restart instead.
pub fn Game.undo(edit self) {
  claim if old @before_restart is some(attempt) {
    self == Game { ..attempt.value, hints: @hints, bests: @bests }
  } else {
    @moves == (old @moves)[..max((old @moves).size - 1, 0)]
  }

  claim @puzzle == old @puzzle and @hints == old @hints and @bests == old @bests

  if @before_restart.take() is some(attempt) {
    self = Game { ..attempt.value, hints: @hints, bests: @bests }
    return
  }

  var kept = copy @moves
  last = kept.pop() else return
  lost_after = @lost_after
  self = Game { ..Game.replayed(@puzzle, kept), hints: @hints, bests: @bests }
  (@selected, @news) = (last.handler, none)
  if lost_after is some(made) and made <= kept.size { @lost_after = made }
}

// A new game with these moves made in it, apart from any that are refused.
fn Game.replayed(puzzle: Puzzle, moves: [Move]) -> Game {
  spec are_allowed = reached(puzzle.start, moves) is not none
  claim result.puzzle == puzzle and result.lost_after is none and result.before_restart is none
  claim if are_allowed { result.moves == moves }

  prove every made in 0..=moves.size {
    if are_allowed { reached(puzzle.start, moves[..made]) is not none }
  } by {
    if are_allowed { history.earlier_moves_are_allowed(puzzle.start, moves, made) }
  }

  var game = Game.new(copy puzzle)
  for made, move in moves {
    invariant if are_allowed { game.moves == moves[..made] }

    prove if are_allowed { game.moves + [move] == moves[..made + 1] }
    game.play(move)
  }

  game
}

pub fn Game.restart(edit self) {
  claim @moves.is_empty()
  claim if (old @moves).is_empty() { self == old self }
  claim @puzzle == old @puzzle and @hints == old @hints and @bests == old @bests

  if @moves.is_empty() { return }
  attempt = Frozen.of(self)
  self = Game {
    ..Game.new(attempt.puzzle),
    hints: attempt.hints,
    bests: attempt.bests,
    before_restart: attempt,
  }
}

// A slip onto the restart key costs nothing, in any game. This is a function, which nothing calls,
// because a claim can't make calls that edit.
pub fn restart_loses_nothing(game: Game) -> Bool {
  claim result

  var slipped = copy game
  slipped.restart()
  if not game.moves.is_empty() { slipped.undo() }
  slipped == game
}

// It's at its start, with Mae selected, no message, and nothing for undo to bring back.
pub spec fn Game.is_fresh(self) -> Bool {
  @moves.is_empty()
    and @before_restart is none
    and @selected == carrier
    and @news is none
    and @lost_after is none
}

// Unlike a restart, this leaves nothing for undo to bring back.
pub fn Game.strike_off(edit self) {
  self = Game { ..Game.new(copy @puzzle, @hints), bests: @bests }
}

// Makes the next move of a best solution from here, or says why it can't.
pub fn Game.hint(edit self, max_positions: Int = max_search_positions) {
  claim @puzzle == old @puzzle
    and (old @moves).is_prefix_of(@moves)
    and @keeps_attempt_aside(old self)

  // A hint makes at most one move, and never without being counted.
  claim @moves.size - (old @moves).size <= @hints - old @hints <= 1
  claim @has_earned_bests(old self) and @keeps_bests_honest(old self)

  // A key that's held down mustn't repeat a search that has just failed.
  if @news is :too_tangled { return }
  @look_ahead(max_positions)
  if @plan.first() is some(move) {
    @hints += 1
    @play(move)
  } else if @lost_after is none and not @canyon.is_clear() {
    @news = :too_tangled
  }
}

fn Game.attempt(self) -> SavedAttempt {
  SavedAttempt { moves: @moves, selected: @selected, lost_after: @lost_after }
}

pub fn Game.entry(self) -> Entry {
  Entry {
    par: @puzzle.par,
    attempt: @attempt(),
    before_restart: @before_restart.map(aside => aside.value.attempt()),
    is_clear: @canyon.is_clear(),
    hints: @hints,
    bests: @bests,
  }
}

// Takes up a game from an earlier run. Returns none if the entry can't have come from this puzzle.
pub fn Game.resume(puzzle: Puzzle, entry: Entry) -> Game? {
  claim if result is some(game) { game.hints == entry.hints and game.bests == entry.bests }
  claim solver.solve.calls.size <= 1
  claim before solver.solve(_, max_positions) { max_positions <= max_search_positions }

  if entry.par != puzzle.par { return none }
  played = try Game.at_end_of(puzzle, entry.before_restart else entry.attempt)
  var game = Game { ..played, hints: entry.hints, bests: entry.bests }
  if entry.before_restart is not none {
    game.restart()
    game.select(entry.attempt.selected)
  }

  game
}

fn Game.at_end_of(puzzle: Puzzle, attempt: SavedAttempt) -> Game? {
  var game = Game.replayed(puzzle, attempt.moves)
  if game.moves != attempt.moves { return none }
  game.select(attempt.selected)

  // A file's word isn't taken for a dead end. The search that found it finds it again.
  if attempt.lost_after is some(made) and made <= game.moves.size {
    lost = Game.replayed(puzzle, game.moves[..made])
    if solver.solve(lost.canyon, max_search_positions) is :impossible { game.lost_after = made }
  }

  game
}

fn Game.select(edit self, handler: Id) {
  if @canyon.has_handler(handler) { @selected = handler }
  @news = none
}

// Quitting costs nothing, in any game. Like `restart_loses_nothing`, this is only here to be
// proved.
pub fn resuming_loses_nothing(game: Game) -> Bool {
  claim result

  resumed = Game.resume(game.puzzle, game.entry()) else return false
  (resumed.moves, resumed.canyon, resumed.score) == (game.moves, game.canyon, game.score)
    and (resumed.hints, resumed.bests) == (game.hints, game.bests)
    and resumed.before_restart?.moves == game.before_restart?.moves
}
