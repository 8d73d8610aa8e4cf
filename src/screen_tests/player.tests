// A Player runs the view with no terminal, for the tests in this folder and in src/view.tests. Its
// helpers start a run, then press keys, and then look at what came of them.
import extra/term_ui as ui
import extra/tui
import /src/app { App }
import /src/canyon { Move }
import /src/game { Game }
import /src/helpers { no_way, squeezed, stranding_keys, with_arrows }
import /src/level { Level }
import /src/logbook { Logbook, TrailId }
import /src/logfile { Trouble }
import /src/view

pub const smallest_window = (80, 22)

pub data Player { app: App, session: ui.Session, trouble: Trouble? = none }

// Its first trail is yet to be scouted.
pub fn Player.scouting(
  level: Level,
  size: (Int, Int) = (80, 24),
  number: u32 = 1,
  logbook: Logbook = Logbook {},
) -> Player {
  Player { app: App.new(TrailId { level, number }, logbook), session: ui.Session.new(size) }
}

// Waits for its first trail to show.
pub fn Player.new(
  level: Level,
  size: (Int, Int) = (80, 24),
  number: u32 = 1,
  logbook: Logbook = Logbook {},
) -> Player {
  var player = Player.scouting(level, size, number, logbook)
  _ = player.press("")
  player
}

// Starts another run on the trail last shown, with nothing but this one's logbook.
pub fn Player.next_day(self) -> Player {
  trail = @app.logbook.last_shown else panic("a trail has shown")
  Player.new(trail.level, number: trail.number, logbook: @app.logbook.value)
}

// Has just walked into a dead end, which wasn't announced any sooner.
pub fn Player.stranded() -> Player {
  var player = Player.new(:squeeze, number: 5)
  for key in stranding_keys.trim_suffix(">").chars {
    if player.press("{key}").contains(no_way) { panic("there's still a way through") }
  }

  _ = player.press(">")
  player
}

// Returns the screen once any scouting is over. The arrow keys are written as < > ^ and v.
pub fn Player.press(edit self, keys: Str) -> Text {
  @session.send_keys(with_arrows(keys))
  _ = @screen()
  while @session.next_timeout() is not none { @tick() }
  @screen()
}

// Waits for each trail to show before it presses the next key.
pub fn Player.press_slowly(edit self, keys: Str) -> Text {
  for key in keys.chars { _ = @press("{key}") }
  @screen()
}

// Doesn't wait for a trail to be scouted.
pub fn Player.tap(edit self, keys: Str) -> Text {
  @session.send_keys(keys)
  @screen()
}

// Lets the scouting take one turn.
pub fn Player.tick(edit self) {
  @session.advance(1s)
  _ = @screen()
}

// Presses the keys for this move.
pub fn Player.make(edit self, move: Move) {
  while @game().attempt.selected != move.handler { _ = @press("\t") }
  _ = @press(match move.command {
    :walk(way) => if way is :uphill { "<" } else { ">" }
    :turn(lane) => if lane is :wall { "^" } else { "v" }
    :untie(rope) => "{rope}"
  })
}

fn Player.frame(edit self) -> tui.Frame {
  @session.render((edit provider) => with ui.View = edit provider {
    view.show(edit @app, @trouble)
  })
}

pub fn Player.screen(edit self) -> Text { @frame().text() }

pub fn Player.shows(edit self, level: Level, number: u32, text: Str) -> Bool {
  screen = @screen()
  screen.contains("{level.title} · Trail {number}\n") and screen.contains(text)
}

pub fn Player.sees_in_red(edit self, text: Str) -> Bool {
  @frame().runs().any(row => row.any(run => run.text.contains(text) and run.style.color == :red))
}

pub fn Player.last_line(edit self) -> Text {
  squeezed(@screen().trim().lines().last() else panic("the screen isn't blank"))
}

// The lines of the open logbook that are about a trail.
pub fn Player.rows(edit self) -> List<Text> {
  @screen().lines().map(line => squeezed(line)).filter(line => {
    line.words().first()?.to_int() is not none and not line.contains("cleared")
  })
}

pub fn Player.selected_row(edit self) -> Text { squeezed(ui.highlighted_text(@frame())) }

pub fn Player.game(self) -> Game { @app.tour.game() else panic("the trail has been scouted") }

pub fn Player.trail(self) -> (Level, u32) { (@app.tour.here.level, @app.tour.here.number) }
