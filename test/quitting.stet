// Checks what the built program, PROGRAM, prints on quitting after trouble with the logbook.
//
// The runtime prints lines of its own about some failures, and a simulated machine leaves them out.
import exec
import file_details
import io
import unix { Process }
import ./window { Window }

const right = "\x1b[C"
const cannot_write = "Not saving: can't write the logbook"

fn launch(text: Str) -> Window {
  program = Env.get("PROGRAM") else panic("PROGRAM isn't set")

  // Root would ignore a file's permissions, so the game is started without that right.
  command: exec.Command = if Process.user() == 0 {
    "setpriv --bounding-set=-dac_override,-dac_read_search {exec.any_argument(program)} --level 1 --trail 1"
  } else {
    "{program} --level 1 --trail 1"
  }

  var window = Window.new(command, "home/state")
  _ = window.press("", text)
  window
}

fn quit_printing(take opened: Window, expected: Str) {
  var window = opened
  printed = window.quit()
  if printed != expected { panic("quitting printed {printed}, and not {expected}") }
}

fn expect_saved_steps(steps: Int) { quit_printing(launch("Steps {steps} "), "") }

fn start_afresh() {
  io.remove_tree("home")
  io.make_folders("home/state")
}

fn save_one_step() {
  var window = launch("Steps 0")
  _ = window.press(right, "Steps 1")
  quit_printing(window, "")
}

fn with_nowhere_for_the_folder_at_first() {
  start_afresh()
  file_details.chmod("home/state", 0o555)
  var window = launch("Steps 0")
  _ = window.press(right, cannot_write)
  file_details.chmod("home/state", 0o755)
  _ = window.press(right, "Steps 2")
  quit_printing(window, "")
  expect_saved_steps(2)
}

fn with_a_read_only_folder() {
  start_afresh()
  save_one_step()
  file_details.chmod("home/state/mules", 0o555)
  var window = launch("Steps 1")
  _ = window.press(right, "Steps 2")
  quit_printing(window, "mules: can't write the logbook\n")
  file_details.chmod("home/state/mules", 0o755)
  expect_saved_steps(1)
}

fn main() {
  with_nowhere_for_the_folder_at_first()
  with_a_read_only_folder()
}
