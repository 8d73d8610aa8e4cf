// Which trail the player is on, how they get to another, and their attempts at the ones they left.
import ./entry { Entry }
import ./game { Game }
import ./generator { Scout }
import ./level { Level }
import ./logbook { Logbook, TrailId }
import ./page { Page }
import ./puzzle { Puzzle }
import ./solver

// How far the current trail has got.
type Stage =
  // This can take several seconds. With `wants_new`, the player asked for a new trail and not for
  // this number, so a repeat won't do.
  | scouting(Scout, wants_new: Bool)
  // Its entry is yet to be resumed. That may search too, so it has a turn of its own.
  | found(Puzzle)
  | playing(Game)

fn Stage.scouting_for(trail: TrailId, wants_new: Bool) -> Stage {
  :scouting(Scout.new(trail.level, trail.number), wants_new)
}

pub type App {
  pub readonly here: TrailId,
  stage: Stage,
  pub page: Page = :trail,
  pub readonly logbook: Frozen<Logbook>,
  // An entry didn't fit its trail, so the logbook mustn't be saved.
  pub readonly has_found_damage: Bool = false,
  has_changed_logbook: Bool = false,
  // The game on every other trail that has shown. They're frozen because each event copies the App.
  kept: Map<TrailId, Frozen<Game>> = Map(),
  // The trails to go back through, with the latest last. Each of them has shown.
  way_back: List<TrailId> = [],
}

pub fn App.new(here: TrailId, take logbook: Logbook = Logbook {}) -> App {
  App { here, stage: Stage.scouting_for(here, wants_new: false), logbook: Frozen.of(logbook) }
}

// There's none until the trail shows.
pub fn App.game(self) -> edit Game? {
  if edit @stage is :playing(game) { game } else { none }
}

spec fn App.game_on(self, trail: TrailId) -> Game? {
  if trail == @here { return @game() }
  (try @kept.get(trail)).value
}

// No trail's moves, score, selection or count of hints has been lost or changed, here or in the
// logbook.
pub spec fn App.keeps_every_game(self, earlier: App) -> Bool {
  @logbook == earlier.logbook and every trail: TrailId {
    earlier.game_on(trail) is none or @game_on(trail) == earlier.game_on(trail)
  }
}

// Tries one more trail, and starts the game if that's the one.
pub fn App.scout_on(edit self) {
  proved require @game() is none
  claim @keeps_every_game(old self)

  // A trail that's in the logbook is never begun afresh, unless the logbook is no longer saved.
  claim if @here == (old self).here
      and not (old @kept).has(@here)
      and @game() is some(game)
      and @logbook.entries.get(@here) is some(entry) {
    @has_found_damage or (game.hints == entry.hints and game.bests == entry.bests)
  }

  // One that was struck off starts with no moves, but with the hints that were taken on it.
  claim if @here == (old self).here
      and @game() is some(game)
      and not (old @kept).has(@here)
      and not @logbook.entries.has(@here) {
    game.is_fresh() and game.hints == (@logbook.struck_hints.get(@here) else 0)
  }

  if @stage is :found(puzzle) { return @resume(puzzle) }
  :scouting(scout, wants_new) = edit @stage else panic("the trail hasn't shown")
  puzzle = scout.try_next() else return
  if wants_new and @is_repeat(puzzle) {
    @next_trail()
  } else if @logbook.entries.has(@here) {
    @stage = :found(puzzle)
  } else {
    @start_afresh(puzzle)
  }
}

fn App.start_afresh(edit self, puzzle: Puzzle) {
  @stage = :playing(Game.new(puzzle, @logbook.hints_on(@here)))
}

fn App.resume(edit self, puzzle: Puzzle) {
  // The trail may have been struck off since the scout found it.
  entry = @logbook.entries.get(@here) else return @start_afresh(puzzle)
  resumed = Game.resume(puzzle, entry)
  if resumed is none { @has_found_damage = true }
  @stage = :playing(resumed else Game.new(puzzle))
}

// The trail on the screen has its game's entry, from its first move on. Any other stays as it is.
spec fn App.entry_due(self, trail: TrailId) -> Entry? {
  held = @logbook.entries.get(trail)
  game = @game() else return held
  if trail == @here and (held is not none or game.moves.size > 0) { game.entry() } else { held }
}

// Brings the logbook up to date with the trail on the screen. Call this after every event.
pub fn App.update_logbook(edit self) {
  claim solver.solve never called
  claim @stage == old @stage and @kept == old @kept
  claim every trail: TrailId { @logbook.entries.get(trail) == (old self).entry_due(trail) }
  claim every trail: TrailId {
    @logbook.entries.has(trail) or @logbook.hints_on(trail) == (old @logbook).hints_on(trail)
  }

  game = @game() else return
  (here, entry) = (@here, game.entry())
  is_stale = if @logbook.entries.get(here) is some(held) {
    held != entry
  } else {
    not game.moves.is_empty()
  }

  if not is_stale and @logbook.last_shown == here { return }
  var logbook = copy @logbook.value
  logbook.last_shown = here
  if is_stale { logbook.enter(here, entry) }
  (@logbook, @has_changed_logbook) = (Frozen.of(logbook), true)
}

// Returns the logbook if it has changed since the last call.
pub fn App.take_logbook_to_save(edit self) -> Frozen<Logbook>? {
  claim if @has_found_damage { result is none }

  if not @has_changed_logbook or @has_found_damage { return none }
  @has_changed_logbook = false
  @logbook
}

// Returns whether this is the puzzle that was last shown. During scouting, that's on the trail that
// was last left.
fn App.is_repeat(self, puzzle: Puzzle) -> Bool {
  if @game() is some(game) { return puzzle.is_same_as(game.puzzle) }
  @way_back.last() is some(trail) and puzzle.is_same_as(@kept[trail].puzzle)
}

// Passes over repeats, here if they've shown before, and otherwise as they're scouted.
pub fn App.next_trail(edit self) {
  claim @keeps_every_game(old self)

  var next = @here.next()
  while @kept.get(next) is some(game) and @is_repeat(game.puzzle) { next = next.next() }
  @leave_for(next, wants_new: true)
}

// Does nothing if there's no such level.
pub fn App.change_level(edit self, change: Int) {
  claim @keeps_every_game(old self)

  level = Level.numbered(@here.level.number() + change) else return
  @leave_for(TrailId { ..@here, level })
}

// Goes up a level, or to another trail at the last one.
pub fn App.move_on(edit self) {
  claim @keeps_every_game(old self)

  level = Level.numbered(@here.level.number() + 1) else return @next_trail()
  @leave_for(TrailId { ..@here.next(), level })
}

// Does nothing at the first trail.
pub fn App.go_back(edit self) {
  claim @keeps_every_game(old self)

  if @way_back.pop() is some(trail) { @go_to(trail) }
}

pub fn App.open_logbook(edit self) {
  @page = :logbook(row: @logbook.trails().find(@here) else 0, prompt: none)
}

pub fn App.choose_from_logbook(edit self, trail: TrailId) {
  claim @keeps_every_game(old self)

  if trail == @here { @stay_here() } else { @leave_for(trail) }
}

pub fn App.ask_to_strike_off(edit self, trail: TrailId) {
  claim @keeps_every_game(old self)

  :logbook(_, prompt) = edit @page else panic("only the logbook's page asks")
  prompt = if @logbook.entries[trail].has_best() {
    :cleared_trail_stays
  } else {
    :strike_off(trail)
  }
}

// Every other trail has the game and the entry that it had, and the player hasn't gone anywhere.
pub spec fn App.differs_only_on(self, trail: TrailId, earlier: App) -> Bool {
  @logbook.differs_only_on(trail, earlier.logbook.value)
    and @here == earlier.here
    and @way_back == earlier.way_back
    and every other: TrailId { other == trail or @game_on(other) == earlier.game_on(other) }
}

// Takes the prompt away. A yes to a question strikes off the trail that it named.
pub fn App.answer(edit self, is_yes: Bool) {
  :logbook(_, prompt) = edit @page else return
  if prompt.take() is :strike_off(trail) and is_yes { @strike_off(trail) }
}

fn App.strike_off(edit self, trail: TrailId) {
  claim if (old @logbook).entries.get(trail) is some(held) and not @logbook.entries.has(trail) {
    (@game_on(trail)?.is_fresh() else true)
      and (held.hints == 0 or @logbook.struck_hints.get(trail) == held.hints)
  }

  // It can't lose a best, or pass off a later clear as unaided.
  claim if (old self).game_on(trail) is some(was) {
    @game_on(trail) is some(game) and game.bests == was.bests and game.hints == was.hints
  }

  var logbook = copy @logbook.value
  if not logbook.strike_off(trail) { return }
  (@logbook, @has_changed_logbook) = (Frozen.of(logbook), true)
  if trail == @here {
    @stay_here()
    if edit @game() is some(game) { game.give_up() }
  } else if edit @kept.get(trail) is some(game) {
    // It keeps a game, since the way back may lead through it.
    game.edit_value(it => it.give_up())
  }
}

// The player has picked out the current trail, so it will now do even if it's a repeat.
fn App.stay_here(edit self) {
  if edit @stage is :scouting(_, wants_new) { wants_new = false }
}

fn App.leave_for(edit self, trail: TrailId, wants_new: Bool = false) {
  if @stage is :playing(_) { @way_back.push(@here) }

  // After a quick + and -, going back mustn't stop at the trail that's already on the screen.
  if @way_back.last() == trail { _ = @way_back.pop() }
  @go_to(trail, wants_new)
}

fn App.go_to(edit self, trail: TrailId, wants_new: Bool = false) {
  left = replace(edit @stage, Stage.scouting_for(trail, wants_new))
  if take left is :playing(game) { @kept[@here] = Frozen.of(game) }
  @here = trail
  if @kept.swap_remove(trail) is some(game) { @stage = :playing(game.value) }
}
