// Which trail the player is on, how they get to another, and their attempts at the ones they left.
import ./game { Game }
import ./generator { Scout }
import ./level { Level }
import ./puzzle { Puzzle }

type TrailId { level: Level, number: u32 }

// `game` is none while the trail is being scouted, which can take several seconds.
pub type App {
  pub readonly level: Level,
  pub readonly number: u32,
  pub game: Game? = none,
  pub is_showing_rules: Bool = false,
  scout: Scout,
  // The player asked for a new trail, and not for this number, so a repeat won't do.
  wants_new: Bool = false,
  // The game on every other trail that has shown. They're frozen because each event copies the App.
  kept: Map<TrailId, Frozen<Game>> = Map(),
  // The trails to go back through, with the latest last. Each of them has shown.
  way_back: List<TrailId> = [],
}

pub fn App.new(level: Level, number: u32) -> App {
  App { level, number, scout: Scout.new(level, number) }
}

fn App.here(self) -> TrailId { TrailId { level: @level, number: @number } }

spec fn App.game_on(self, trail: TrailId) -> Game? {
  if trail.level == @level and trail.number == @number { return @game }
  (try @kept.get(trail)).value
}

// No trail's moves, score, selection or count of hints has been lost or changed.
spec fn App.keeps_every_game(self, earlier: App) -> Bool {
  every trail: TrailId {
    earlier.game_on(trail) is none or @game_on(trail) == earlier.game_on(trail)
  }
}

// Tries one more trail, and starts the game if that's the one.
pub fn App.scout_on(edit self) {
  proved require @game is none
  claim @keeps_every_game(old self)

  puzzle = @scout.try_next() else return
  if @wants_new and @is_repeat(puzzle) { @next_trail() } else { @game = Game.new(puzzle) }
}

// Returns whether this is the puzzle that was last shown. During scouting, that's on the trail that
// was last left.
fn App.is_repeat(self, puzzle: Puzzle) -> Bool {
  if @game is some(game) { return puzzle.is_same_as(game.puzzle) }
  @way_back.last() is some(trail) and puzzle.is_same_as(@kept[trail].puzzle)
}

// Passes over repeats, here if they've shown before, and otherwise as they're scouted. After the
// last trail number comes the first.
pub fn App.next_trail(edit self) {
  claim @keeps_every_game(old self)

  var next = TrailId { level: @level, number: @number +% 1 }
  while @kept.get(next) is some(game) and @is_repeat(game.puzzle) { next.number +%= 1 }
  @leave_for(next)
  @wants_new = true
}

// Does nothing if there's no such level.
pub fn App.change_level(edit self, change: Int) {
  claim @keeps_every_game(old self)

  level = Level.numbered(@level.number() + change) else return
  @leave_for(TrailId { level, number: @number })
}

// Goes up a level, or to another trail at the last one.
pub fn App.move_on(edit self) {
  claim @keeps_every_game(old self)

  level = Level.numbered(@level.number() + 1) else return @next_trail()
  @leave_for(TrailId { level, number: @number +% 1 })
}

// Does nothing at the first trail.
pub fn App.go_back(edit self) {
  claim @keeps_every_game(old self)

  if @way_back.pop() is some(trail) { @go_to(trail) }
}

fn App.leave_for(edit self, trail: TrailId) {
  if @game is not none { @way_back.push(@here()) }

  // After a quick + and -, going back mustn't stop at the trail that's already on the screen.
  if @way_back.last() == trail { _ = @way_back.pop() }
  @go_to(trail)
}

fn App.go_to(edit self, trail: TrailId) {
  if @game.take() is some(game) { @kept[@here()] = Frozen.of(game) }
  (@level, @number) = (trail.level, trail.number)
  (@scout, @wants_new) = (Scout.new(@level, @number), false)
  if @kept.swap_remove(trail) is some(game) { @game = game.value }
}
