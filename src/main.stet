// mules [--level N] [--trail N]
//
// Runs the puzzle on the terminal until the player quits.
import cli
import io
import screen_io { ScreenIo }
import terminal
import extra/term_ui as ui
import ./app { App }
import ./level { Level }
import ./view

type LevelNumber = Int where 1 <= it <= Level.all.size

// Mules on the Narrow Trail: get strings of mules past each other, and deliver the mail.
data Options {
  level: LevelNumber = 1,  // how hard the first trail is
  trail: u32?,             // play this trail instead of a random one
}

Options is cli.Cli { level as "--level N", trail as "--trail N" }

// A random trail has a short number, so that it's easy to pass on.
const random_trails = 10_000

// How long the program has to finish after a signal such as SIGTERM.
const time_to_stop = 5s

// Takes over the terminal, runs the view until it ends, and then puts the terminal back.
fn run_on_screen(edit app: App) -> ui.Ending {
  (ending, received) = terminal.full_screen(time_to_stop, screen => with ScreenIo = screen.io() {
    ui.run(edit app, (edit draft, edit provider) => with ui.View = edit provider {
      view.show(edit draft)
    })
  })

  // If a signal stopped the program, it exits by that signal once main has returned.
  if received is some(signal) { Signals.exit_with_signal(signal) }
  ending
}

fn main() -> u8 {
  options = cli.read<Options>("mules") catch e { return cli.report(e) }
  var app =
    App.new(Level.all[options.level - 1], options.trail else u32(Random.below(random_trails)))
  ending = run_on_screen(edit app) catch e {
    return io.report(1, "mules: can't use the terminal: {e}")
  }

  match ending {
    :quit => 0
    :interrupted => 130  // as a shell reports Ctrl-C
  }
}
