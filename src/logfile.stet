// The logbook on disk: one file, which is replaced whole, in a folder that one copy locks.
//
// The runtime prints a line of its own about a change that's denied, which would alarm a player
// whose moves were saved later. So this module avoids such changes where it can.
import cores
import file_details
import io
import system
import tasks
import unix { FileInfo }
import ./logbook { Logbook }
import ./logfile_format { Decoded, Encoded, checksum_of, decode, encode }

pub table Trouble | notice: Str {
  in_use          | "Not saving: open in another window"
  unreadable      | "Not saving: can't read the logbook"
  unwritable      | "Not saving: can't write the logbook"
}

// A copy whose terminal has just closed may still be making its last save.
const wait_for_lock = 250ms

// A disk that takes longer than this has stopped answering.
const wait_for_disk = 10s

pub type Logfile {
  folder: Path,
  // There's none while the folder can't be made.
  lock: io.Lock? = none,
  // The checksums of the files that this run may replace: the one that it last read or saved, and
  // those of its failed saves since then, any of which may have reached the disk.
  replaceable: List<u32> = [],
  // A change was denied all the same, so the runtime may have printed a line about it.
  pub readonly was_denied: Bool = false,
}

// The failure of a change that the runtime may have printed a line about.
type Denied {}

// Returns an empty logbook if there's none yet, even if there's nowhere to write one.
pub fn open(folder: Path) -> (Logfile, Logbook) fails Trouble {
  var file = Logfile { folder }
  file.lock_folder()
  found = on_disk(() => some(read_own(folder))) catch e {
    if e is not io.Error { reason: :missing | :not_folder, .. } { fail Trouble.unreadable }
    none
  }

  contents = found else return (file, Logbook {})
  Decoded { logbook, checksum } = decode(contents) else fail Trouble.unreadable
  file.replaceable.push(checksum)
  (file, logbook)
}

fn read_own(folder: Path) -> List<u8> {
  if is_linked_away(folder) { fail Trouble.unreadable }
  io.read("{folder}/logbook")
}

pub fn Logfile.save(edit self, logbook: Logbook) fails Trouble {
  if @lock is none { @lock_folder() }
  if @lock is none { fail Trouble.unwritable }
  Encoded { contents, checksum } = encode(logbook)
  (folder, replaceable) = (@folder, @replaceable)
  on_disk(() => replace_own(folder, replaceable, contents)) catch e {
    if e is Trouble(trouble) { fail trouble }
    @replaceable.push_unique(checksum)
    if e is Denied(_) { @was_denied = true }

    // The folder has gone, so the lock is no longer on it.
    if e is io.Error { reason: :missing | :not_folder, .. } { @lock = none }
    fail Trouble.unwritable
  }

  @replaceable = [checksum]
}

fn replace_own(folder: Path, replaceable: [u32], contents: [u8]) {
  path: Path = "{folder}/logbook"
  if is_linked_away(folder) { fail Trouble.unwritable }
  if is_forbidden(folder, :write) or is_forbidden(path, :read) or is_forbidden(path, :write) {
    fail Trouble.unwritable
  }

  // A wait with no end would be logged.
  io.update(path, wait: wait_for_disk, had => {
    if had is some(there) {
      checksum = checksum_of(there) else fail Trouble.unreadable
      if not replaceable.has(checksum) { fail Trouble.unwritable }
    }

    copy contents
  }) catch io.Error { reason: :denied, .. } {
    fail Denied {}
  }
}

// The limits deny a link out of the folder, with advice for the programmer. So a link is only used
// if it names a place inside that's reached by no other link.
fn is_linked_away(folder: Path) -> Bool {
  path: Path = "{folder}/logbook"
  if file_details.metadata(path, follow: false)?.kind is not :link { return false }
  var target = system.decode_file_name(file_details.link_target(path))
  for prefix in [io.real_path(folder), folder.display(), "."] {
    target = copy target.trim_prefix("{prefix}/")
  }

  place = io.Folder.open_to_read(folder)
  found = place.stat(target) catch io.Error { reason: :invalid | :link, .. } { return true }
  found?.kind is :link
}

fn is_forbidden(path: Path, access: unix.Access) -> Bool {
  FileInfo.check_access(path, access) is :failed(:denied)
}

// Makes the folder if it's missing. Leaves it unlocked if it can't be made or locked.
fn Logfile.lock_folder(edit self) fails Trouble {
  folder = @folder
  @lock = on_disk(() => {
    if not io.exists(folder) { make_folder(folder) }
    some(io.lock("{folder}/", wait_for_lock))
  }) catch e {
    if e is io.Error { reason: :busy, .. } { fail Trouble.in_use }
    if e is Denied(_) { @was_denied = true }
    none
  }
}

// The limits don't let the game ask about the folders above its own. But making just the one is
// denied quietly, so the others are only tried if they're missing.
fn make_folder(folder: Path) {
  file_details.make_folder(folder, 0o777) catch io.Error { reason: :missing | :exists, .. } {
    io.make_folders(folder) catch io.Error { reason: :denied, .. } { fail Denied {} }
  }
}

// A signal doesn't cut this work short, and a disk that hangs doesn't hold it up for ever.
fn on_disk<R: Owned, E>(work: concurrent fn() -> R fails E) -> R {
  tasks.uncanceled(wait_for_disk, () => cores.without_blocking(work))
}
