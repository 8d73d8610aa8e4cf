// The logbook on disk: one file, which is replaced whole, in a folder that one copy locks.
import bytes
import cores
import crc
import io
import tasks
import ./logbook { Logbook }

pub table Trouble | notice: Str {
  in_use          | "Not saving: open in another window"
  unreadable      | "Not saving: can't read the logbook"
  unwritable      | "Not saving: can't write the logbook"
}

// A copy whose terminal has just closed may still be making its last save.
const wait_for_lock = 250ms

// A disk that takes longer than this has stopped answering.
const wait_for_disk = 10s

// The file begins with a checksum of the rest, since damage may leave bytes that still decode.
const checksum_size = 4

pub fn encode(logbook: Logbook) -> List<u8> {
  body = bytes.encode(logbook)
  concat([crc.crc32(0, body).be_bytes(), body])
}

fn decode(contents: [u8]) -> Logbook? {
  _ = try checksum_of(contents)
  bytes.try_decode<Logbook>(contents[checksum_size..])
}

// Returns none if the checksum is wrong.
fn checksum_of(contents: [u8]) -> u32? {
  checksum = try contents.be32(0)
  if checksum == crc.crc32(0, contents[checksum_size..]) { checksum } else { none }
}

pub type Logfile {
  folder: Path,
  // There's none while the folder can't be made.
  lock: io.Lock?,
  // The checksums of the files that this run may replace: the one that it last read or saved, and
  // those of its failed saves since then, any of which may have reached the disk.
  replaceable: List<u32> = [],
}

// Returns an empty logbook if there's none yet, even if there's nowhere to write one.
pub fn open(folder: Path) -> (Logfile, Logbook) fails Trouble {
  var file = Logfile { folder, lock: lock_folder(folder) }
  found = on_disk(() => some(io.read("{folder}/logbook"))) catch e {
    if e is not io.Error { reason: :missing | :not_folder, .. } { fail Trouble.unreadable }
    none
  }

  contents = found else return (file, Logbook {})
  logbook = decode(contents) else fail Trouble.unreadable
  file.replaceable.push(checksum_of(contents) else panic("it has been decoded"))
  (file, logbook)
}

pub fn Logfile.save(edit self, logbook: Logbook) fails Trouble {
  if @lock is none { @lock = lock_folder(@folder) else fail Trouble.unwritable }
  contents = encode(logbook)
  checksum = contents.be32(0) else panic("it begins with a checksum")
  (folder, replaceable) = (@folder, @replaceable)
  on_disk(() => replace_own(folder, replaceable, contents)) catch e {
    if e is Trouble(trouble) { fail trouble }
    @replaceable.push_unique(checksum)

    // The folder has gone, so the lock is no longer on it.
    if e is io.Error { reason: :missing | :not_folder, .. } { @lock = none }
    fail Trouble.unwritable
  }

  @replaceable = [checksum]
}

fn replace_own(folder: Path, replaceable: [u32], contents: [u8]) {
  io.update("{folder}/logbook", had => {
    if had is some(there) {
      checksum = checksum_of(there) else fail Trouble.unreadable
      if not replaceable.has(checksum) { fail Trouble.unwritable }
    }

    copy contents
  })
}

// Makes the folder if it's missing. Returns none if it can't be made or locked.
fn lock_folder(folder: Path) -> io.Lock? fails Trouble {
  on_disk(() => {
    if not io.exists(folder) { io.make_folders(folder) }
    some(io.lock("{folder}/", wait_for_lock))
  }) catch e {
    if e is io.Error { reason: :busy, .. } { fail Trouble.in_use }
    none
  }
}

// A signal doesn't cut this work short, and a disk that hangs doesn't hold it up for ever.
fn on_disk<R: Owned, E>(work: concurrent fn() -> R fails E) -> R {
  tasks.uncanceled(wait_for_disk, () => cores.without_blocking(work))
}
