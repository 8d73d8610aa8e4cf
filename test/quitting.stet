// Checks what the built program, PROGRAM, prints on quitting after trouble with the logbook.
//
// The runtime prints lines of its own about some failures, and a simulated machine leaves them out.
import exec
import file_details
import io
import settings
import system
import unix { Process }
import ./window { Window }

const right = "\x1b[C"
const cannot_read = "Not saving: can't read the logbook"
const cannot_write = "Not saving: can't write the logbook"

fn launch(text: Str) -> Window {
  program = Env.get("PROGRAM") else panic("PROGRAM isn't set")

  // Root would ignore a file's permissions, so the game is started without that right.
  command: exec.Command = if Process.user() == 0 {
    "setpriv --bounding-set=-dac_override,-dac_read_search {exec.any_argument(program)} --level 1 --trail 1"
  } else {
    "{program} --level 1 --trail 1"
  }

  var window = Window.new(command, "home/state")
  _ = window.press("", text)
  window
}

fn quit_printing(take opened: Window, expected: Str) {
  var window = opened
  printed = window.quit()
  if printed != expected { panic("quitting printed {printed}, and not {expected}") }
}

fn expect_saved_steps(steps: Int) { quit_printing(launch("Steps {steps} "), "") }

fn start_afresh() {
  io.remove_tree("home")
  io.make_folders("home/state")
}

fn save_one_step() {
  var window = launch("Steps 0")
  _ = window.press(right, "Steps 1")
  quit_printing(window, "")
}

type Timing = before_any_run | between_runs | during_the_run

// `timing` is when it usually comes. The first two mishaps only matter until the game has a folder.
table Mishap       | timing: Timing  | notice: Str {
  read_only_state  | :before_any_run | cannot_write
  read_only_home   | :before_any_run | cannot_write
  read_only_folder | :during_the_run | cannot_write
  closed_folder    | :during_the_run | cannot_write
  read_only_file   | :during_the_run | cannot_write
  unreadable_file  | :during_the_run | cannot_write
  file_for_folder  | :during_the_run | cannot_write
  folder_for_file  | :during_the_run | cannot_write
  damaged_file     | :during_the_run | cannot_read
}

// What happens between the step that can't be saved and the q.
type Sequel = quit_at_once | see_notice | mend | mend_and_step

fn cause(mishap: Mishap) {
  match mishap {
    :read_only_state => file_details.chmod("home/state", 0o555)
    :read_only_home => {
      io.remove("home/state")
      file_details.chmod("home", 0o555)
    }
    :read_only_folder => file_details.chmod("home/state/mules", 0o555)
    :closed_folder => file_details.chmod("home/state/mules", 0o600)
    :read_only_file => file_details.chmod("home/state/mules/logbook", 0o444)
    :unreadable_file => file_details.chmod("home/state/mules/logbook", 0o200)
    :file_for_folder => {
      io.rename("home/state/mules", "home/aside")
      io.save("home/state/mules", "")
    }
    :folder_for_file => {
      io.rename("home/state/mules/logbook", "home/aside")
      io.make_folders("home/state/mules/logbook")
    }
    :damaged_file => {
      io.rename("home/state/mules/logbook", "home/aside")
      io.save("home/state/mules/logbook", "mule")
    }
  }
}

// This is one step, since the game would begin a new logbook if it found none.
fn put_back(name: Str) { _ = io.Folder.open_to_edit("home").swap("aside", name) }

fn mend(mishap: Mishap) {
  match mishap {
    :read_only_state => file_details.chmod("home/state", 0o755)
    :read_only_home => file_details.chmod("home", 0o755)
    :read_only_folder | :closed_folder => file_details.chmod("home/state/mules", 0o755)
    :read_only_file | :unreadable_file => file_details.chmod("home/state/mules/logbook", 0o644)
    :file_for_folder => put_back("state/mules")
    :folder_for_file | :damaged_file => put_back("state/mules/logbook")
  }
}

// The last word on saving is true, and nothing else is printed.
fn quit_after(mishap: Mishap, timing: Timing, sequel: Sequel) {
  Console.print("{mishap}, {timing}, {sequel}")
  start_afresh()
  var saved_steps = 0
  if timing is not :before_any_run {
    save_one_step()
    saved_steps = 1
  }

  if timing is not :during_the_run { cause(mishap) }
  var window = launch("Steps {saved_steps}")
  if timing is :during_the_run { cause(mishap) }
  var steps = saved_steps + 1
  _ = window.press(right, "Steps {steps}")
  if sequel is not :quit_at_once { _ = window.press("", mishap.notice) }
  is_mended = sequel is :mend | :mend_and_step
  if is_mended { mend(mishap) }
  if sequel is :mend_and_step {
    steps += 1
    _ = window.press(right, "Steps {steps}")
  }

  // The game may not look above its folder, so it can't tell that making two will be denied.
  if mishap is :read_only_home {
    printed = window.quit()
    last = if is_mended { "mules: the logbook is saved" } else { "mules: can't write the logbook" }
    if printed.lines().last() != last { panic("quitting printed {printed}") }
  } else {
    quit_printing(window, if is_mended { "" } else { "mules: can't write the logbook\n" })
  }

  if not is_mended { mend(mishap) }
  expect_saved_steps(if is_mended { steps } else { saved_steps })
}

fn link(at: Str, to: Str) {
  file_details.make_symlink_below(io.Folder.open_to_edit("home"), at, to)
}

fn is_link(path: Path) -> Bool { file_details.metadata(path, follow: false)?.kind is :link }

table Link    | stays_inside: Bool {
  up_and_out  | false
  absolute    | false
  dangling    | false
  by_a_link   | false
  by_a_folder | false
  circular    | false
  beside      | true
  below       | true
  back_inside | true
}

fn make_link(kind: Link) {
  io.make_folders("home/state/mules/old")
  real: Path = match kind {
    :beside | :back_inside => "home/state/mules/real"
    :below => "home/state/mules/old/real"
    else => "home/real"
  }

  io.copy_file("home/state/mules/logbook", real)
  io.remove("home/state/mules/logbook")
  link("state/mules/hop", to: if kind is :by_a_folder { "../.." } else { "../../real" })
  target = match kind {
    :absolute | :back_inside => {
      return file_details.make_symlink(
        system.any_path(io.real_path(real)),
        "home/state/mules/logbook",
      )
    }
    :up_and_out => "../../real"
    :dangling => "../../nothing"
    :by_a_link => "hop"
    :by_a_folder => "hop/real"
    :circular => "logbook"
    :beside => "real"
    :below => "old/real"
  }

  link("state/mules/logbook", to: target)
}

// Wherever a link leads, and whenever it turns up, it stays, and quitting speaks only of saving.
fn quit_with_link(kind: Link, is_there_at_start: Bool) {
  Console.print("{kind}, there at the start: {is_there_at_start}")
  start_afresh()
  save_one_step()
  is_refused_at_start = is_there_at_start and not kind.stays_inside
  if is_there_at_start { make_link(kind) }
  var window = launch(if is_refused_at_start { "Steps 0" } else { "Steps 1" })
  if not is_there_at_start { make_link(kind) }
  _ = window.press(right, if is_refused_at_start { cannot_read } else { "Steps 2" })
  is_quiet = kind.stays_inside or is_there_at_start
  quit_printing(window, if is_quiet { "" } else { "mules: can't write the logbook\n" })
  if not is_link("home/state/mules/logbook") { panic("it replaced the link") }
  if not kind.stays_inside { io.rename("home/real", "home/state/mules/logbook") }
  expect_saved_steps(if kind.stays_inside { 2 } else { 1 })
}

fn with_a_linked_logbook() {
  start_afresh()
  save_one_step()
  io.rename("home/state/mules/logbook", "home/aside")
  link("state/mules/logbook", to: "../../aside")
  before = io.read("home/aside")
  var window = launch("Steps 0")
  _ = window.press("", cannot_read)
  _ = window.press(right, "Steps 1")
  quit_printing(window, "")
  if io.read("home/aside") != before or not is_link("home/state/mules/logbook") {
    panic("it changed the link or its file")
  }

  io.rename("home/aside", "home/state/mules/logbook")
  io.rename("home/state/mules", "home/aside")
  link("state/mules", to: "../aside")
  window = launch("Steps 1")
  _ = window.press(right, "Steps 2")
  quit_printing(window, "")
  expect_saved_steps(2)
}

fn can_obey_permissions() -> Bool {
  if Process.user() != 0 { return true }
  tried = exec.run("setpriv --bounding-set=-dac_override,-dac_read_search true") catch _ {
    return false
  }

  tried.output_if_ok() is not none
}

fn main() {
  if not can_obey_permissions() {
    skip_file = settings.path("SKIP_FILE") else panic("SKIP_FILE isn't set")
    return io.append_lines(skip_file, "root needs setpriv to be denied anything\n")
  }

  for kind in Link.all {
    for is_there_at_start in [true, false] { quit_with_link(kind, is_there_at_start) }
  }

  for mishap in Mishap.all {
    for sequel in [Sequel.mend, :see_notice] { quit_after(mishap, mishap.timing, sequel) }
  }

  quit_after(:read_only_state, :before_any_run, :mend_and_step)
  quit_after(:read_only_folder, :between_runs, :quit_at_once)
  with_a_linked_logbook()
}
