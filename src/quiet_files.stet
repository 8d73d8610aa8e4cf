// The calls that read and change the logbook's file and folder without alarming the player.
//
// The runtime prints a line of its own about a change that's denied, even if a later try works, and
// about a link that the limits refuse. So these look first, and don't make such a call where they
// can help it. Only test/quitting.stet sees those lines.
part of logfile

// A change was denied all the same, so the runtime may have printed a line about it.
type Denied {}

fn path_in(folder: Path) -> Path { "{folder}/logbook" }

fn read_quietly(folder: Path) -> List<u8> {
  if is_linked_away(folder) { fail Trouble.unreadable }
  io.read(path_in(folder))
}

// Replaces the file with what `change` makes of the one that's there, if any.
fn update_quietly(folder: Path, change: fn([u8]?) -> List<u8> fails Trouble) {
  path = path_in(folder)
  if is_linked_away(folder) { fail Trouble.unwritable }
  if is_forbidden(folder, :write) or is_forbidden(path, :read) or is_forbidden(path, :write) {
    fail Trouble.unwritable
  }

  // A wait with no end would be logged.
  io.update(path, wait: wait_for_disk, change) catch io.Error { reason: :denied, .. } {
    fail Denied {}
  }
}

// The limits don't let the game ask about the folders above its own. But making just the one is
// denied quietly, so the others are only tried if they're missing.
fn make_folder_quietly(folder: Path) {
  file_details.make_folder(folder, 0o777) catch io.Error { reason: :missing | :exists, .. } {
    io.make_folders(folder) catch io.Error { reason: :denied, .. } { fail Denied {} }
  }
}

// The limits deny a link out of the folder, with advice for the programmer. So a link is only used
// if it names a place inside that's reached by no other link.
fn is_linked_away(folder: Path) -> Bool {
  path = path_in(folder)
  if file_details.metadata(path, follow: false)?.kind is not :link { return false }
  var target = system.decode_file_name(file_details.link_target(path))
  for prefix in [io.real_path(folder), folder.display(), "."] {
    target = copy target.trim_prefix("{prefix}/")
  }

  place = io.Folder.open_to_read(folder)
  found = place.stat(target) catch io.Error { reason: :invalid | :link, .. } { return true }
  found?.kind is :link
}

fn is_forbidden(path: Path, access: unix.Access) -> Bool {
  FileInfo.check_access(path, access) is :failed(:denied)
}
