// What the screen's thread and the saver's pass to each other. It alone says whether this run is
// saving, and if not, why.
//
// A save takes this course:
// 1. The screen hands a logbook in. It's `waiting`, in place of any earlier one.
// 2. The saver begins a save, and the logbook is `being_saved`. A newer one may be handed in.
// 3. The saver ends the save. If that failed and no newer one has come, it's `waiting` again.
// 4. The saver pauses before it looks for another, unless `pace` says otherwise.
//
// A logbook is owed from the first step until a save of it, or of a newer one, has worked.
import tasks
import ./logbook { Logbook }
import ./logfile { Trouble }

// The saver and whoever waits for it listen to the first, and the screen to the second.
pub const changed = tasks.Notify.new()
pub const trouble_changed = tasks.Notify.new()

pub type Status =
  | off  // It's a run with --no-save, or the logbook is yet to be opened.
  | saving
  | failing(Trouble)  // The last try failed, and there will be another.
  | stopped(Trouble)  // Nothing more is taken in, but what was owed before is still saved.

pub fn Status.trouble(self) -> Trouble? {
  if self is :failing(trouble) | :stopped(trouble) { trouble } else { none }
}

pub type Pace =
  | steady
  | rushed   // Someone is waiting for the next save, so it mustn't be put off.
  | closing  // Nothing more will be handed in, and the next save is the last.

// What quitting says about saving.
pub table LastWord | line: LogLine {
  saved            | "mules: the logbook is saved"
  unwritten        | "mules: can't write the logbook"
  unread           | "mules: can't read the logbook"
}

pub type Tray {
  pub readonly status: Status = :off,
  // The logbook that play begins with.
  pub readonly opened: Frozen<Logbook>? = none,
  waiting: Frozen<Logbook>? = none,
  being_saved: Frozen<Logbook>? = none,
  pub readonly pace: Pace = :steady,
  // The runtime may have printed a line about a change that was denied.
  pub readonly was_denied: Bool = false,
}

pub fn Tray.new() -> Tray { Tray {} }

// Every question is put to one of these, so that its answer is true of a single moment.
pub fn Tray.snapshot(self) -> Tray { self }

pub spec fn Tray.owed(self) -> Frozen<Logbook>? { @waiting else @being_saved }

// Returns whether the saver has a save to begin, or else has to finish.
pub fn Tray.has_work(self) -> Bool { @waiting is not none or @pace is :closing }

// Returns whether nothing is owed, or else a try that began after the last rush has ended.
pub fn Tray.has_tried(self) -> Bool {
  @being_saved is none and (@waiting is none or @pace is not :rushed)
}

// There's no word unless a save failed, or the runtime may have printed something that needs
// putting right.
pub fn Tray.last_word(self) -> LastWord? {
  claim if @owed() is not none { result is :unwritten }
  claim if result is :saved { @owed() is none and @status is not :stopped(_) }

  is_owed = @waiting is not none or @being_saved is not none
  if is_owed or @status.trouble() is :unwritable { return :unwritten }
  if not @was_denied { return none }
  if @status is :stopped(_) { :unread } else { :saved }
}

pub fn Tray.open(edit self, take logbook: Logbook, status: Status) {
  @opened = Frozen.of(logbook)
  @set_status(status)
  changed.wake_all()
}

pub fn Tray.hand_in(edit self, take logbook: Frozen<Logbook>) {
  claim if @status is :saving | :failing(_) { @owed() == old logbook }

  if @status is :saving | :failing(_) { @waiting = logbook }
  changed.wake_all()
}

pub fn Tray.begin_save(edit self) -> Frozen<Logbook>? {
  claim result == (old self).owed() and @owed() == (old self).owed()

  if @pace is :rushed { @pace = :steady }
  if @waiting.take() is some(logbook) { @being_saved = logbook }
  @being_saved
}

pub fn Tray.end_save(edit self, trouble: Trouble?) {
  // Only a save that worked, with nothing handed in meanwhile, leaves the saver with no more to do.
  claim if trouble is none { @waiting == old @waiting } else { @waiting == (old self).owed() }
  claim if old @status is :stopped(_) { @status == old @status }

  tried = @being_saved.take()
  if trouble is not none and @waiting is none { @waiting = tried }
  if @status is not :stopped(_) {
    @set_status(if trouble is some(cause) { :failing(cause) } else { :saving })
  }

  changed.wake_all()
}

pub fn Tray.set_pace(edit self, pace: Pace) {
  @pace = pace
  changed.wake_all()
}

pub fn Tray.stop(edit self, trouble: Trouble) {
  claim @status == :stopped(trouble) and @owed() == (old self).owed()

  @set_status(:stopped(trouble))
}

pub fn Tray.note_denial(edit self) { @was_denied = true }

fn Tray.set_status(edit self, status: Status) {
  if status.trouble() != @status.trouble() { trouble_changed.wake_all() }
  @status = status
}
