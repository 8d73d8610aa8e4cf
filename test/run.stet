// Types into the built program, PROGRAM, on a terminal of its own, and checks what it draws.
//
// Keep this to starting, a key or two and quitting. Test whole screens with a ui.Session.
import exec
import net
import tasks
import extra/tui

// Plays the program's output on `screen`, which is a terminal emulator, until that shows `text`.
fn wait_for(terminal: net.Conn, edit screen: tui.Pane, text: Str) {
  while not screen.frame(0).text().contains(text) {
    output = tasks.limit_waits(60s, () => terminal.next()) catch _ { none }
    _ = screen.push(output else panic("it didn't show {text}, but {screen.frame(0).text()}"))
  }
}

fn start(command: exec.Command) -> exec.Child {
  options = exec.Start {
    input: :terminal,
    output: :terminal,
    rows: 24,
    columns: 80,
    input_permit: exec.any_input(),
  }

  :started(child) = exec.start(command, options) else panic("it didn't start")
  child
}

fn quit(child: exec.Child, terminal: net.Conn) {
  terminal.add("q".bytes)

  // Read to the end, since it can't end while the terminal's buffer is full.
  while tasks.limit_waits(60s, () => terminal.next()) is not none {}
  if not exec.wait_for_end(child) is :exited(0) { panic("it didn't end cleanly") }
}

fn play_a_little(program: Setting) {
  child = start("{program} --no-save")
  terminal = Exec.stream(child, :input) else panic("it has no terminal")
  var screen = tui.Pane.new(80, 24, 0)
  wait_for(terminal, edit screen, "Steps 0")
  terminal.add("\x1b[C".bytes)
  wait_for(terminal, edit screen, "Steps 1")

  // The hardest level runs the solver at its real size.
  terminal.add("++++++".bytes)
  wait_for(terminal, edit screen, "Level 7")
  wait_for(terminal, edit screen, "Steps 0")
  quit(child, terminal)
}

// This trail takes some ten seconds to find.
fn quit_while_scouting(program: Setting) {
  child = start("{program} --no-save --level 6 --trail 131")
  terminal = Exec.stream(child, :input) else panic("it has no terminal")
  var screen = tui.Pane.new(80, 24, 0)
  wait_for(terminal, edit screen, "Scouting")
  _ = tasks.sleep(300ms)
  asked = Clock.monotonic()
  quit(child, terminal)
  waited = Clock.monotonic() - asked
  if waited > 3s { panic("it took {waited} to quit") }
}

fn main() {
  program = Env.get("PROGRAM") else panic("PROGRAM isn't set")
  play_a_little(program)
  quit_while_scouting(program)
}
