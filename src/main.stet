// mules [--level N] [--trail N] [--no-save]
//
// Runs the puzzle on the terminal until the player quits.
import cli
import exec { Exec }
import io
import net { Net }
import screen_io { ScreenIo }
import settings
import terminal
import extra/term_ui as ui
import ./app { App }
import ./level { Level }
import ./logbook { Logbook, TrailId }
import ./saver { Saver }
import ./tray { Tray }
import ./view

type LevelNumber = Int where 1 <= it <= Level.all.size

// Mules on the Narrow Trail: get strings of mules past each other, and deliver the mail.
data Options {
  level: LevelNumber?,  // start at this level, and not on the trail last shown
  trail: u32?,          // start on this trail, at level 1 unless --level says otherwise
  no_save: Bool,        // neither read nor write the logbook
}

Options is cli.Cli {
  level as "--level N", trail as "--trail N", no_save as "--no-save"
}

// A random trail has a short number, so that it's easy to pass on.
const random_trails = 10_000

// How long the program has to finish after a signal such as SIGTERM.
const time_to_stop = 5s

fn first_trail(options: Options, last_shown: TrailId?) -> TrailId {
  if options.level is none and options.trail is none and last_shown is some(trail) { return trail }
  TrailId {
    level: Level.all[(options.level else 1) - 1],
    number: options.trail else u32(Random.below(random_trails)),
  }
}

// The saver's thread stops with the rest of the program, so Ctrl-Z has it save first.
type SavingScreen {}

SavingScreen is ScreenIo {
  forward size, palette, is_full_screen, hold, release, draw, write, read, wait_for_resize

  fn suspend(self) -> ScreenIo.suspend {
    saver.flush()
    ScreenIo.suspend()
  }
}

fn play(screen: terminal.Screen, options: Options, logbook: Logbook) -> ui.Ending {
  var app = App.new(first_trail(options, logbook.last_shown), logbook)
  with ScreenIo = screen.io(), ScreenIo = SavingScreen {} {
    ui.run(
      edit app,
      ui.Options { redraw_on: tray.trouble_changed },
      (edit draft, edit provider) => {
        trouble = Saver.snapshot().status.trouble()
        with ui.View = edit provider { view.show(edit draft, trouble) }
        match draft.take_handover() {
          :unchanged => {}
          :changed(changed) => Saver.hand_in(changed)
          :damaged => Saver.stop(:unreadable)
        }
      },
    )
  }
}

// Returns none if the player has no home folder.
fn logbook_folder() -> Path? {
  (settings.path("XDG_STATE_HOME/mules") else settings.path("HOME/.local/state/mules")) catch _ {
    none
  }
}

// Takes over the terminal, runs the view until it ends, and then puts the terminal back. The last
// save comes before that, so that a second Ctrl-C can't interrupt it.
fn run_on_screen(options: Options) -> ui.Ending {
  (ending, received) = terminal.full_screen(time_to_stop, screen => {
    if options.no_save { return play(screen, options, Logbook {}) }
    saver.run(logbook_folder(), logbook => play(screen, options, logbook))
  })

  // If a signal stopped the program, it exits by that signal once main has returned.
  if received is some(signal) { Signals.exit_with_signal(signal) }
  ending
}

fn say_last_word(at_end: Tray) {
  word = at_end.last_word() else return
  Log.line(word.line)

  // The runtime may hold its line about a denial back until the exit, when it would come last.
  if at_end.was_denied and Exec.standard_stream(:error) is :ok(stream) { Net.close(stream) }
}

pub fn main() -> u8 {
  options = cli.read<Options>("mules") catch e { return cli.report(e) }
  with Saver = Tray.new() {
    ending = run_on_screen(options) catch e {
      return io.report(1, "mules: can't use the terminal: {e}")
    }

    say_last_word(Saver.snapshot())
    match ending {
      :quit => 0
      :interrupted => 130  // as a shell reports Ctrl-C
    }
  }
}
