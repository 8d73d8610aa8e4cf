// Which trail the player is on, and how they get to another.
import ./game { Game }
import ./generator { Scout }
import ./level { Level }

// `game` is none while the trail is being scouted, which can take several seconds.
pub type App {
  pub readonly level: Level,
  pub readonly number: u32,
  pub game: Game? = none,
  pub is_showing_rules: Bool = false,
  scout: Scout,
}

pub fn App.new(level: Level, number: u32) -> App {
  App { level, number, scout: Scout.new(level, number) }
}

// Tries one more trail, and starts the game if that's the one.
pub fn App.scout_on(edit self) {
  if @scout.try_next() is some(puzzle) { @game = Game.new(puzzle) }
}

// After the last trail number comes the first.
pub fn App.next_trail(edit self) { self = App.new(@level, @number +% 1) }

// Does nothing if there's no such level.
pub fn App.change_level(edit self, change: Int) {
  if Level.numbered(@level.number() + change) is some(level) { self = App.new(level, @number) }
}

// Goes up a level, or to another trail at the last one.
pub fn App.move_on(edit self) {
  @next_trail()
  @change_level(1)
}
