// Which trail the player is on, how they get to another, and their games on the ones that they
// left. It reads the logbook to begin a trail, and never changes it.
import ./game { Game }
import ./generator { Scout }
import ./level { Level }
import ./logbook { Logbook, TrailId }
import ./puzzle { Puzzle }

// How far the current trail has got.
type Stage =
  // This can take several seconds. With `wants_new`, the player asked for a new trail and not for
  // this number, so a repeat won't do.
  | scouting(Scout, wants_new: Bool)
  // Its entry is yet to be resumed. That may search too, so it has a turn of its own.
  | found(Puzzle)
  | playing(Game)

fn Stage.scouting_for(trail: TrailId, wants_new: Bool) -> Stage {
  :scouting(Scout.new(trail.level, trail.number), wants_new)
}

pub type Tour {
  pub readonly here: TrailId,
  stage: Stage,
  // The game on every other trail that has shown. They're frozen, since each event copies them.
  kept: Map<TrailId, Frozen<Game>> = Map(),
  // The trails to go back through, with the latest last. Each of them has shown.
  way_back: List<TrailId> = [],
}
  claim not @kept.has(@here)

// The logbook's entry for a trail can't have come from that trail's puzzle.
pub type EntryDoesNotFit {}

pub fn Tour.new(here: TrailId) -> Tour {
  Tour { here, stage: Stage.scouting_for(here, wants_new: false) }
}

// There's none until the current trail shows.
pub fn Tour.game(self) -> edit Game? {
  if edit @stage is :playing(game) { game } else { none }
}

pub spec fn Tour.game_on(self, trail: TrailId) -> Game? {
  if trail == @here { return @game() }
  (try @kept.get(trail)).value
}

// No trail's moves, score, selection, bests or count of hints has been lost or changed.
pub spec fn Tour.keeps_every_game(self, earlier: Tour) -> Bool {
  every trail: TrailId {
    earlier.game_on(trail) is none or @game_on(trail) == earlier.game_on(trail)
  }
}

// Every other trail has the game that it had, and the player hasn't gone anywhere.
pub spec fn Tour.differs_only_on(self, trail: TrailId, earlier: Tour) -> Bool {
  @here == earlier.here
    and @way_back == earlier.way_back
    and every other: TrailId { other == trail or @game_on(other) == earlier.game_on(other) }
}

// Tries one more trail, and starts the game if that's the one. A trail whose entry doesn't fit
// starts afresh, and the failure only reports that.
pub fn Tour.scout_on(edit self, logbook: Logbook) fails EntryDoesNotFit {
  proved require @game() is none

  if @stage is :found(puzzle) { return @resume(puzzle, logbook) }
  :scouting(scout, wants_new) = edit @stage else panic("the trail hasn't shown")
  puzzle = scout.try_next() else return
  if wants_new and @is_repeat(puzzle) {
    @next_trail()
  } else if logbook.entries.has(@here) {
    @stage = :found(puzzle)
  } else {
    @start_afresh(puzzle, logbook)
  }
}

fn Tour.start_afresh(edit self, puzzle: Puzzle, logbook: Logbook) {
  @stage = :playing(Game.new(puzzle, logbook.hints_on(@here)))
}

fn Tour.resume(edit self, puzzle: Puzzle, logbook: Logbook) fails EntryDoesNotFit {
  // The trail may have been struck off since the scout found it.
  entry = logbook.entries.get(@here) else return @start_afresh(puzzle, logbook)
  if Game.resume(puzzle, entry) is some(game) {
    @stage = :playing(game)
  } else {
    @stage = :playing(Game.new(puzzle))
    fail EntryDoesNotFit {}
  }
}

// Returns whether this is the puzzle that was last shown. During scouting, that's on the trail that
// was last left.
fn Tour.is_repeat(self, puzzle: Puzzle) -> Bool {
  if @game() is some(game) { return puzzle.is_same_as(game.attempt.puzzle) }
  @way_back.last() is some(trail) and puzzle.is_same_as(@kept[trail].attempt.puzzle)
}

// Passes over repeats, here if they've shown before, and otherwise as they're scouted.
pub fn Tour.next_trail(edit self) {
  claim @keeps_every_game(old self)

  var next = @here.next()
  while @kept.get(next) is some(game) and @is_repeat(game.attempt.puzzle) { next = next.next() }
  @leave_for(next, wants_new: true)
}

// Does nothing if there's no such level.
pub fn Tour.change_level(edit self, change: Int) {
  claim @keeps_every_game(old self)

  level = Level.numbered(@here.level.number() + change) else return
  @leave_for(TrailId { ..@here, level })
}

// Goes up a level, or to another trail at the last one.
pub fn Tour.move_on(edit self) {
  claim @keeps_every_game(old self)

  level = Level.numbered(@here.level.number() + 1) else return @next_trail()
  @leave_for(TrailId { ..@here.next(), level })
}

// Does nothing at the first trail.
pub fn Tour.go_back(edit self) {
  claim @keeps_every_game(old self)

  if @way_back.pop() is some(trail) { @go_to(trail) }
}

// Goes to this very trail, even if it's a repeat.
pub fn Tour.choose(edit self, trail: TrailId) {
  claim @keeps_every_game(old self)

  if trail == @here { @stay_here() } else { @leave_for(trail) }
}

// Puts the trail's game back at its start. It keeps a game, since the way back may lead through it.
pub fn Tour.strike_off(edit self, trail: TrailId) {
  if trail == @here {
    @stay_here()
    if edit @game() is some(game) { game.strike_off() }
  } else if edit @kept.get(trail) is some(game) {
    game.edit_value(it => it.strike_off())
  }
}

// The player has picked out the current trail, so it will now do even if it's a repeat.
fn Tour.stay_here(edit self) {
  if edit @stage is :scouting(_, wants_new) { wants_new = false }
}

fn Tour.leave_for(edit self, trail: TrailId, wants_new: Bool = false) {
  if @stage is :playing(_) { @way_back.push(@here) }

  // After a quick + and -, going back mustn't stop at the trail that's already on the screen.
  if @way_back.last() == trail { _ = @way_back.pop() }
  @go_to(trail, wants_new)
}

fn Tour.go_to(edit self, trail: TrailId, wants_new: Bool = false) {
  left = replace(edit @stage, Stage.scouting_for(trail, wants_new))
  if take left is :playing(game) { @kept[@here] = Frozen.of(game) }
  @here = trail
  if @kept.swap_remove(trail) is some(game) { @stage = :playing(game.value) }
}
