import system { FakeDisk }
import ./helpers { logbook_after }

with Fs, Disk, FileInfo, FileControl = FakeDisk.new()

const path = "state/mules/logbook"

fn opened() -> Logfile { open("state/mules").0 }

fn save_once(logbook: Logbook) {
  var file = opened()
  file.save(logbook)
}

fn on_file() -> Logbook { open("state/mules").1 }

test "there's an empty logbook at first, and then the one that was saved" {
  expect on_file() == Logbook {}
  save_once(logbook_after(3))
  save_once(logbook_after(13))
  expect on_file() == logbook_after(13) and Fs.files.keys() == [path]
}

test "a second copy is kept out until the first has gone" {
  var first = opened()
  expect on_file() fails :in_use
  first.save(logbook_after(1))
  _ = take first
  expect on_file() == logbook_after(1)
}

test "a logbook that's damaged or can't be read isn't opened, or left locked" {
  save_once(logbook_after(1))
  if each(true, false) { Fs.files[path] = copy "mule".bytes } else { Fs.denied = [path] }
  before = copy Fs.files
  for _ in 0..2 { expect on_file() fails :unreadable }
  expect Fs.files == before
}

test "whichever step of a save fails, the next save works" {
  var file = opened()
  file.save(logbook_after(1))
  Fs.failing_changes = [each(0..8)]
  file.save(logbook_after(2)) catch trouble { expect trouble is :unwritable }
  expect [logbook_after(1), logbook_after(2)].any(
    logbook => Fs.files[path] == encode(logbook).contents
  )
  Fs.failing_changes = []
  file.save(logbook_after(3))
  expect Fs.files[path] == encode(logbook_after(3)).contents
}

test "a folder that couldn't be made at first is made by a later save" {
  Fs.files["state"] = []
  var file = opened()
  expect file.save(logbook_after(1)) fails :unwritable
  io.remove("state")
  file.save(logbook_after(2))
  expect on_file() fails :in_use
  expect Fs.files[path] == encode(logbook_after(2)).contents
}

test "a folder that's removed during a run is made and locked again" {
  var file = opened()
  file.save(logbook_after(1))
  io.remove_tree("state/mules")
  expect file.save(logbook_after(2)) fails :unwritable
  file.save(logbook_after(3))
  expect on_file() fails :in_use
  expect Fs.files[path] == encode(logbook_after(3)).contents
}

test "a logbook that another copy has begun meanwhile isn't replaced" {
  Fs.files["state"] = []
  var late = opened()
  io.remove("state")
  var other = opened()
  expect late.save(logbook_after(1)) fails :in_use
  other.save(logbook_after(13))
  _ = take other
  expect late.save(logbook_after(2)) fails :unwritable
  expect Fs.files[path] == encode(logbook_after(13)).contents
}

test "a logbook from elsewhere doesn't become this run's by matching one of its tries" {
  var file = opened()
  file.save(logbook_after(1))
  Fs.files[path] = encode(logbook_after(3)).contents
  for hints in [2, 3, 3, 4] { expect file.save(logbook_after(hints)) fails :unwritable }
  expect Fs.files[path] == encode(logbook_after(3)).contents
}

test "a logbook that's damaged during a run is left as it is" {
  var file = opened()
  file.save(logbook_after(1))
  Fs.files[path] = copy "mule".bytes
  expect file.save(logbook_after(2)) fails :unreadable
  expect Fs.files[path] == "mule".bytes
}
