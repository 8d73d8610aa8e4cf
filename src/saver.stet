// Saves the logbook on a thread of its own, so that a slow disk never holds up a key, and a long
// search never holds up a save. src/tray.stet gives the course that a save takes.
import cores
import tasks
import ./logbook { Logbook }
import ./logfile { Logfile, Trouble }
import ./tray { Tray }

// A key that's held down mustn't rewrite the file each time that it repeats.
const pause_between_saves = 200ms

// This is soon enough to save within two seconds of the disk's recovery, and mostly idle.
const pause_after_failure = 500ms

// Ctrl-Z has to suspend the game within two seconds, whatever the disk does.
const wait_for_flush = 1.5s

type Job = save_logbook

locked port Threads = cores.Crew<Job>

pub locked port Saver = Tray {
  snapshot,
  open,
  hand_in,
  begin_save,
  end_save,
  set_pace,
  stop,
  note_denial,
}

// Calls `play` with the logbook in `folder`, or an empty one if that can't be had. Returns once all
// that was handed in meanwhile has been saved, or a last try has failed.
pub fn run<R: Copy + Owned>(folder: Path?, play: concurrent fn(Logbook) -> R) -> R {
  with Threads = cores.Crew<Job>.new(1) {
    cores.with_threads(
      Threads,
      () => {
        if not Threads.start(:save_logbook) { play_unsaved(:unreadable) }
        _ = tray.changed.wait_until(() => Saver.snapshot().opened is not none)
        result = play(Saver.snapshot().opened?.value else Logbook {})
        Saver.set_pace(:closing)
        result
      },
      // A signal ends the play, and only the end of the play ends this.
      _ => tasks.uncanceled(forever, () => open_and_save(folder)),
    )
  }
}

// Returns once all that's owed has been saved, or that has failed, or the disk is taking too long.
pub fn flush() {
  Saver.set_pace(:rushed)
  _ = tray.changed.wait_until(wait_for_flush, () => Saver.snapshot().has_tried())
}

fn play_unsaved(trouble: Trouble) { Saver.open(Logbook {}, :stopped(trouble)) }

fn open_and_save(folder: Path?) {
  place = folder else return play_unsaved(:unwritable)
  (opened, logbook) = logfile.open(place) catch trouble { return play_unsaved(trouble) }
  Saver.open(logbook, :saving)
  var file = opened
  save_until_closed(edit file)
  if file.was_denied { Saver.note_denial() }
}

// A save that fails is tried again until it works, and once more at the end.
fn save_until_closed(edit file: Logfile) {
  loop {
    _ = tray.changed.wait_until(() => Saver.snapshot().has_work())

    // Ask before the save begins, or a last change could be handed in between the two.
    is_last = Saver.snapshot().pace is :closing
    logbook = Saver.begin_save() else return
    trouble = try_to_save(edit file, logbook.value)
    Saver.end_save(trouble)
    if is_last { return }
    pause = if trouble is none { pause_between_saves } else { pause_after_failure }
    _ = tray.changed.wait_until(pause, () => Saver.snapshot().pace is not :steady)
  }
}

fn try_to_save(edit file: Logfile, logbook: Logbook) -> Trouble? {
  file.save(logbook) catch trouble { return trouble }
  none
}
