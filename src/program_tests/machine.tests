// The tests in this folder run the real main on a simulated machine, as several copies in turn or
// at once. These are their helpers: first for the machine, and then for a copy of the game.
import file_details
import extra/tui
import server/scenarios { HostProcess, main_host, start_command, wait, write_file }
import /src/game { Game }
import /src/generator { generate }
import /src/helpers { logbook_with, squeezed, with_arrows }
import /src/logbook { TrailId }
import /src/logfile_format
import /src/main

pub const logbook_path = "/home/ann/.local/state/mules/logbook"
pub const cannot_write = "Not saving: can't write the logbook"
pub const on_first_trail = "--level 1 --trail 1"

pub fn at_home(story: fn()) {
  scenarios.run(main.main, autostart: false, settings: ["HOME=/home/ann"], story)
}

pub fn set_folder_writable(is_writable: Bool) {
  mode = if is_writable { 0o755 } else { 0o555 }
  main_host().run_function(() => file_details.chmod("/home/ann/.local/state/mules", mode))
}

pub fn disk_changes() -> Int { main_host().edit_disk(disk => disk.changes_tried) }

// Its entry for this trail of level 1 comes from another puzzle. Returns the file's contents.
pub fn write_ill_fitting_logbook(number: u32) -> List<u8> {
  entry = Game.new(generate(:squeeze, 1)).entry()
  contents =
    logfile_format.encode(logbook_with(entry, TrailId { level: :meeting, number })).contents
  write_file(logbook_path, contents)
  contents
}

// One copy of the game, on a terminal of its own.
pub data SimulatedGame { process: HostProcess }

pub fn SimulatedGame.new(arguments: Str) -> SimulatedGame {
  SimulatedGame { process: start_command(arguments, has_terminal: true) }
}

// Starts a copy, and expects a trail and all of the texts to show a second later.
pub fn launch(arguments: Str, texts: [Str] = []) -> SimulatedGame {
  game = SimulatedGame.new(arguments)
  game.press("", texts)
  expect game.shows(["Steps"])
  game
}

pub fn SimulatedGame.send(self, keys: Str) { @process.type_text(with_arrows(keys)) }

// Types the keys, and expects the screen to show all of the texts a second later.
pub fn SimulatedGame.press(self, keys: Str, texts: [Str]) {
  @send(keys)
  wait(1s)
  for text in texts { expect @screen().contains(text) }
}

// Presses Ctrl-Z after the keys, and returns how long the game took to suspend. A simulated process
// would resume by itself, so it's stopped as soon as it has left the screen.
pub fn SimulatedGame.suspend(self, keys_before: Str = "") -> Duration {
  pressed = Clock.monotonic()
  @send("{keys_before}\x1a")
  while not @has_left_screen() {
    expect Clock.monotonic() - pressed < 2s
    wait(5ms)
  }

  @process.signal(:stop)
  Clock.monotonic() - pressed
}

pub fn SimulatedGame.quit(self, keys_before: Str = "") {
  @send("{keys_before}q")
  expect @process.wait_for_exit(1s) == 0
}

// Runs of spaces are closed up, so that a row of the logbook is easy to write.
pub fn SimulatedGame.screen(self) -> Text {
  var pane = tui.Pane.new(80, 24, 0)
  _ = pane.push(@process.terminal_output().bytes)
  pane.frame(0).text().lines().map(line => squeezed(line) + "\n").join("")
}

pub fn SimulatedGame.shows(self, texts: [Str]) -> Bool {
  screen = @screen()
  texts.all(text => screen.contains(text))
}

// Returns whether the game has given the terminal back to the shell.
pub fn SimulatedGame.has_left_screen(self) -> Bool {
  @process.terminal_output().ends_with("\x1b[?1049l")
}
