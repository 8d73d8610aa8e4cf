// Types into the built program, PROGRAM, on a terminal of its own, and checks what it draws.
//
// Keep this to what needs a real terminal, disk or clock. Test whole screens with a ui.Session.
import exec
import tasks
import /src/game { Game }
import /src/generator { generate }
import /src/logbook { Logbook, TrailId }
import /src/logfile
import ./window { Window }

fn play_a_little(program: Setting) {
  var window = Window.new("{program} --no-save")
  _ = window.press("", "Steps 0")
  _ = window.press("\x1b[C", "Steps 1")

  // The hardest level runs the solver at its real size.
  _ = window.press("++++++", "Level 7")
  _ = window.press("", "Steps 0")
  _ = window.quit()
}

// This trail takes some ten seconds to find.
fn quit_while_scouting(program: Setting) {
  var window = Window.new("{program} --no-save --level 6 --trail 131")
  _ = window.press("", "Scouting")
  _ = tasks.sleep(300ms)
  asked = Clock.monotonic()
  _ = window.quit()
  waited = Clock.monotonic() - asked
  if waited > 3s { panic("it took {waited} to quit") }
}

// Each of the 2,000 trails has an attempt of 100 moves. Only the first is ever resumed.
fn write_long_logbook() {
  var game = Game.new(generate(:meeting, 1))
  for _ in 0..50 {
    game.command(:walk(:downhill))
    game.command(:walk(:uphill))
  }

  var logbook = Logbook { last_shown: TrailId { level: :meeting, number: 1 } }
  for number in u32(1)..=2000 {
    logbook.entries[TrailId { level: :meeting, number }] = game.entry()
  }

  var file = logfile.open("mules").0
  file.save(logbook)
}

// Each of these takes a few milliseconds. The limit leaves room for a busy machine.
fn play_with_a_long_logbook(program: Setting) {
  write_long_logbook()
  var window = Window.new("{program}")
  for (keys, text) in [("", "Steps 100"), ("\x1b[C", "Steps 101"), ("l", "under way")] {
    waited = window.press(keys, text)
    Console.print("it showed {text} in {waited}")
    if waited > 1s { panic("that isn't instant") }
  }

  // A hangup, which is what closing the terminal sends, loses nothing.
  _ = window.press("l\x1b[C", "Steps 102")
  _ = exec.stop(window.child, :hup, 10s)
  var next = Window.new("{program}")
  _ = next.press("", "Steps 102")
  _ = exec.stop(next.child, :term, 10s)
}

fn strike_off_in_a_long_logbook(program: Setting) {
  write_long_logbook()
  var window = Window.new("{program}")
  _ = window.press("", "Steps 100")
  _ = window.press("lx", "Strike off level 1, trail 1?")
  waited = window.press("yl", "Steps 0")
  Console.print("it struck off a trail in {waited}")
  if waited > 1s { panic("that isn't instant") }
  _ = exec.stop(window.child, :term, 10s)
  trails = logfile.open("mules").1.trails()
  if trails.size != 1999 or trails[0].number != 2 { panic("it didn't save just that change") }
}

fn suspend_with_a_long_logbook(program: Setting) {
  write_long_logbook()
  var window = Window.new("{program}")
  _ = window.press("", "Steps 100")
  _ = window.press("\x1b[C", "Steps 101")
  waited = window.suspend("\x1b[D\x1b[C")
  Console.print("it suspended in {waited}")
  if waited > 2s { panic("that's too long") }
  _ = exec.stop(window.child, :kill, 0s)
  var next = Window.new("{program}")
  _ = next.press("", "Steps 103")
  _ = exec.stop(next.child, :term, 10s)
}

// The move is saved while the screen's thread is busy with the slow trail at level 6.
fn kill_while_scouting(program: Setting) {
  var window = Window.new("{program} --level 5 --trail 131")
  _ = window.press("", "Steps 0")
  _ = window.press("\x1b[C+", "Scouting")
  _ = tasks.sleep(2s)
  _ = exec.stop(window.child, :kill, 0s)
  var next = Window.new("{program} --level 5 --trail 131")
  _ = next.press("", "Steps 1 ")
  _ = exec.stop(next.child, :term, 10s)
}

fn main() {
  program = Env.get("PROGRAM") else panic("PROGRAM isn't set")
  play_a_little(program)
  quit_while_scouting(program)
  play_with_a_long_logbook(program)
  strike_off_in_a_long_logbook(program)
  suspend_with_a_long_logbook(program)
  kill_while_scouting(program)
}
