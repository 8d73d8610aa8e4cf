// The logbook on disk: one file, which is replaced whole, in a folder that one copy locks.
part quiet_files

import cores
import file_details
import io
import system
import tasks
import unix { FileInfo }
import ./logbook { Logbook }
import ./logfile_format { Decoded, Encoded, checksum_of, decode, encode }

pub table Trouble | notice: Str {
  in_use          | "Not saving: open in another window"
  unreadable      | "Not saving: can't read the logbook"
  unwritable      | "Not saving: can't write the logbook"
}

// A copy whose terminal has just closed may still be making its last save.
const wait_for_lock = 250ms

// A disk that takes longer than this has stopped answering.
const wait_for_disk = 10s

pub type Logfile {
  folder: Path,
  // There's none while the folder can't be made.
  lock: io.Lock? = none,
  // The checksums of the files that this run may replace: the one that it last read or saved, and
  // those of its failed saves since then, any of which may have reached the disk.
  replaceable: List<u32> = [],
  // The runtime may have printed a line about a change that was denied.
  pub readonly was_denied: Bool = false,
}

// Returns an empty logbook if there's none yet, even if there's nowhere to write one.
pub fn open(folder: Path) -> (Logfile, Logbook) fails Trouble {
  var file = Logfile { folder }
  file.lock_folder()
  found = on_disk(() => some(read_quietly(folder))) catch e {
    if e is not io.Error { reason: :missing | :not_folder, .. } { fail Trouble.unreadable }
    none
  }

  contents = found else return (file, Logbook {})
  Decoded { logbook, checksum } = decode(contents) else fail Trouble.unreadable
  file.replaceable.push(checksum)
  (file, logbook)
}

pub fn Logfile.save(edit self, logbook: Logbook) fails Trouble {
  if @lock is none { @lock_folder() }
  if @lock is none { fail Trouble.unwritable }
  Encoded { contents, checksum } = encode(logbook)
  (folder, replaceable) = (@folder, @replaceable)
  on_disk(() => replace_own(folder, replaceable, contents)) catch e {
    if e is Trouble(trouble) { fail trouble }
    @replaceable.push_unique(checksum)
    if e is Denied(_) { @was_denied = true }

    // The folder has gone, so the lock is no longer on it.
    if e is io.Error { reason: :missing | :not_folder, .. } { @lock = none }
    fail Trouble.unwritable
  }

  @replaceable = [checksum]
}

fn replace_own(folder: Path, replaceable: [u32], contents: [u8]) {
  update_quietly(folder, had => {
    if had is some(there) {
      checksum = checksum_of(there) else fail Trouble.unreadable
      if not replaceable.has(checksum) { fail Trouble.unwritable }
    }

    copy contents
  })
}

// Makes the folder if it's missing. Leaves it unlocked if it can't be made or locked.
fn Logfile.lock_folder(edit self) fails Trouble {
  folder = @folder
  @lock = on_disk(() => {
    if not io.exists(folder) { make_folder_quietly(folder) }
    some(io.lock("{folder}/", wait_for_lock))
  }) catch e {
    if e is io.Error { reason: :busy, .. } { fail Trouble.in_use }
    if e is Denied(_) { @was_denied = true }
    none
  }
}

// A signal doesn't cut this work short, and a disk that hangs doesn't hold it up for ever.
fn on_disk<R: Owned, E>(work: concurrent fn() -> R fails E) -> R {
  tasks.uncanceled(wait_for_disk, () => cores.without_blocking(work))
}
