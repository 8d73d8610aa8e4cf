// Saves the logbook on a thread of its own, so that a slow disk never holds up a key, and a long
// search never holds up a save.
import cores
import tasks
import ./logbook { Logbook }
import ./logfile { Logfile, Trouble }

// A key that's held down mustn't rewrite the file each time that it repeats.
const pause_between_saves = 200ms

// This is soon enough to save within two seconds of the disk's recovery, and mostly idle.
const pause_after_failure = 500ms

// Ctrl-Z has to suspend the game within two seconds, whatever the disk does.
const wait_for_flush = 1.5s

pub const trouble_changed = tasks.Notify.new()
const tray_changed = tasks.Notify.new()

// What quitting says about saving.
pub table LastWord | line: LogLine {
  saved            | "mules: the logbook is saved"
  unwritten        | "mules: can't write the logbook"
  unread           | "mules: can't read the logbook"
}

// Whether this run is saving, and if not, why.
pub type Status =
  | off  // It's a run with --no-save, or the logbook is yet to be opened.
  | saving
  | failing(Trouble)  // The last try failed, and there will be another.
  | stopped(Trouble)  // Nothing more is taken in. What was owed before is still saved.

pub fn Status.trouble(self) -> Trouble? {
  if self is :failing(trouble) | :stopped(trouble) { trouble } else { none }
}

type Job = save_logbook

locked port Threads = cores.Crew<Job>

// What the screen's thread and the saver's pass to each other.
pub locked port Saver = Tray {
  opened,
  put_opened,
  hand_in,
  has_news,
  rush,
  is_rushed,
  has_tried,
  begin_save,
  end_save,
  trouble,
  stop,
  close,
  is_closed,
  note_denial,
  was_denied,
  last_word,
}

pub type Tray {
  opened: Frozen<Logbook>? = none,
  status: Status = :off,
  news: Frozen<Logbook>? = none,
  being_saved: Frozen<Logbook>? = none,
  // Someone is waiting for the next save, so it mustn't be put off.
  is_rushed: Bool = false,
  is_closed: Bool = false,
  // The runtime may have printed a line about a change that was denied.
  was_denied: Bool = false,
}

fn Tray.opened(self) -> Frozen<Logbook>? { @opened }

fn Tray.put_opened(edit self, take logbook: Logbook, status: Status) {
  @opened = Frozen.of(logbook)
  @set_status(status)
  tray_changed.wake_all()
}

// Has this logbook saved soon, in place of any earlier one that's still waiting.
pub fn Tray.hand_in(edit self, take logbook: Frozen<Logbook>) {
  claim if @status is :saving | :failing(_) { @owed() == old logbook }

  if @status is :saving | :failing(_) { @news = logbook }
  tray_changed.wake_all()
}

fn Tray.has_news(self) -> Bool { @news is not none }

// The latest logbook that was handed in, until it has been saved.
pub spec fn Tray.owed(self) -> Frozen<Logbook>? { @news else @being_saved }

fn Tray.rush(edit self) {
  @is_rushed = true
  tray_changed.wake_all()
}

fn Tray.is_rushed(self) -> Bool { @is_rushed }

// Returns whether nothing is owed, or else a try that began after the last rush has ended.
fn Tray.has_tried(self) -> Bool { @being_saved is none and (@news is none or not @is_rushed) }

fn Tray.begin_save(edit self) -> Frozen<Logbook>? {
  claim result == (old self).owed() and @owed() == (old self).owed()

  @is_rushed = false
  if @news.take() is some(logbook) { @being_saved = logbook }
  @being_saved
}

fn Tray.end_save(edit self, trouble: Trouble?) {
  // Only a save that worked, with nothing handed in meanwhile, leaves the saver with no more to do.
  claim if trouble is none { @news == old @news } else { @news == (old self).owed() }
  claim if old @status is :stopped(_) { @status == old @status }

  tried = @being_saved.take()
  if trouble is not none and @news is none { @news = tried }
  if @status is not :stopped(_) {
    @set_status(if trouble is some(cause) { :failing(cause) } else { :saving })
  }

  tray_changed.wake_all()
}

pub fn Tray.trouble(self) -> Trouble? { @status.trouble() }

pub fn Tray.stop(edit self, trouble: Trouble) {
  claim @status == :stopped(trouble) and @owed() == (old self).owed()

  @set_status(:stopped(trouble))
}

fn Tray.set_status(edit self, status: Status) {
  if status.trouble() != @status.trouble() { trouble_changed.wake_all() }
  @status = status
}

fn Tray.close(edit self) {
  @is_closed = true
  tray_changed.wake_all()
}

fn Tray.is_closed(self) -> Bool { @is_closed }

fn Tray.note_denial(edit self) { @was_denied = true }

pub fn Tray.was_denied(self) -> Bool { @was_denied }

// There's no word unless a save failed, or the runtime may have printed something that needs
// putting right.
pub fn Tray.last_word(self) -> LastWord? {
  claim if @owed() is not none { result is :unwritten }
  claim if result is :saved { @owed() is none and @status is not :stopped(_) }

  if @news is not none or @being_saved is not none or @trouble() is :unwritable {
    return :unwritten
  }

  if not @was_denied { return none }
  if @status is :stopped(_) { :unread } else { :saved }
}

pub fn Tray.new() -> Tray { Tray {} }

// Calls `play` with the logbook in `folder`, or an empty one if that can't be had. Returns once all
// that was handed in meanwhile has been saved, or a last try has failed.
pub fn run<R: Copy + Owned>(folder: Path?, play: concurrent fn(Logbook) -> R) -> R {
  with Threads = cores.Crew<Job>.new(1) {
    cores.with_threads(
      Threads,
      () => {
        if not Threads.start(:save_logbook) { play_unsaved(:unreadable) }
        _ = tray_changed.wait_until(() => Saver.opened() is not none)
        result = play(Saver.opened()?.value else Logbook {})
        Saver.close()
        result
      },
      // A signal ends the play, and only the end of the play ends this.
      _ => tasks.uncanceled(forever, () => open_and_save(folder)),
    )
  }
}

// Returns once all that's owed has been saved, or that has failed, or the disk is taking too long.
pub fn flush() {
  Saver.rush()
  _ = tray_changed.wait_until(wait_for_flush, () => Saver.has_tried())
}

fn play_unsaved(trouble: Trouble) { Saver.put_opened(Logbook {}, :stopped(trouble)) }

fn open_and_save(folder: Path?) {
  place = folder else return play_unsaved(:unwritable)
  (opened, logbook) = logfile.open(place) catch trouble { return play_unsaved(trouble) }
  Saver.put_opened(logbook, :saving)
  var file = opened
  save_until_closed(edit file)
  if file.was_denied { Saver.note_denial() }
}

// A save that fails is tried again until it works, and once more at the end.
fn save_until_closed(edit file: Logfile) {
  loop {
    _ = tray_changed.wait_until(() => Saver.has_news() or Saver.is_closed())
    is_last = Saver.is_closed()  // Ask first, since nothing is handed in after that.
    logbook = Saver.begin_save() else return
    trouble = try_to_save(edit file, logbook.value)
    Saver.end_save(trouble)
    if is_last { return }
    pause = if trouble is none { pause_between_saves } else { pause_after_failure }
    _ = tray_changed.wait_until(pause, () => Saver.is_rushed() or Saver.is_closed())
  }
}

fn try_to_save(edit file: Logfile, logbook: Logbook) -> Trouble? {
  file.save(logbook) catch trouble { return trouble }
  none
}
