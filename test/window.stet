// Runs the built program on a terminal of its own, for the scripts to type into.
import exec
import tasks
import extra/tui

const leave_screen = "\x1b[?1049l"

// One copy of the program, with all that it has written and what its terminal shows.
pub type Window { pub readonly child: exec.Child, output: List<u8> = [], screen: tui.Pane }

// The logbook's folder is in `state_home`, which is the script's own folder unless it says
// otherwise.
pub fn Window.new(command: exec.Command, state_home: Setting = ".") -> Window {
  options = exec.Start {
    input: :terminal,
    output: :terminal,
    error: :terminal,
    rows: 24,
    columns: 80,
    settings: [exec.EnvVar { name: "XDG_STATE_HOME", value: state_home }],
    input_permit: exec.any_input(),
  }

  :started(child) = exec.start(command, options) else panic("it didn't start")
  Window { child, screen: tui.Pane.new(80, 24, 0) }
}

fn Window.send(self, keys: Str) {
  terminal = Exec.stream(@child, :input) else panic("it has no terminal")
  terminal.add(keys.bytes)
}

// Plays more of the program's output on the screen. Returns false once there's no more.
fn Window.read_on(edit self) -> Bool {
  terminal = Exec.stream(@child, :input) else panic("it has no terminal")
  output = (tasks.limit_waits(60s, () => terminal.next()) catch _ { none }) else return false
  @output.extend(output)
  _ = @screen.push(output)
  true
}

fn Window.text(self) -> Text { @screen.frame(0).text() }

// Returns how long it took to show the text.
pub fn Window.press(edit self, keys: Str, text: Str) -> Duration {
  pressed = Clock.monotonic()
  @send(keys)
  while not @text().contains(text) {
    if not @read_on() { panic("it didn't show {text}, but {@text()}") }
  }

  Clock.monotonic() - pressed
}

// Presses Ctrl-Z straight after the keys, and returns how long it took to give the screen back.
// The system doesn't stop a program that has no shell above it, so it then carries on.
pub fn Window.suspend(edit self, keys_before: Str) -> Duration {
  pressed = Clock.monotonic()
  @send("{keys_before}\x1a")
  while not @output.contains(leave_screen) {
    if not @read_on() { panic("it didn't give the screen back") }
  }

  Clock.monotonic() - pressed
}

// Returns what it printed once it had given the screen back.
pub fn Window.quit(edit self) -> Text {
  @send("q")

  // Read to the end, since it can't end while the terminal's buffer is full.
  while @read_on() {}
  if not exec.wait_for_end(@child) is :exited(0) { panic("it didn't end cleanly") }
  printed = @output.utf8_lossy().split_text(leave_screen).last() else panic("there's always a part")
  printed.replace("\r\n", "\n")
}
