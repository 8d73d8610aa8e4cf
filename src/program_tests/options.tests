// How the options and the environment choose the first trail and the logbook's folder.
import server/scenarios { read_file_bytes }
import /src/main
import ./machine { at_home, cannot_write, launch, logbook_path, on_first_trail }

test "either option alone chooses as it does with no logbook" with scenarios {
  at_home(() => {
    launch("--level 2 --trail 77777").quit(">")
    launch("--trail 77777", ["Level 1: First Meeting · Trail 77777\n"]).quit()
    game = launch("--level 1", ["Level 1"])
    expect not game.shows(["77777"])
  })
}

test "XDG_STATE_HOME comes before the home folder, unless it's empty" with scenarios {
  (setting, path) =
    each(("XDG_STATE_HOME=/state", "/state/mules/logbook"), ("XDG_STATE_HOME=", logbook_path))
  scenarios.run(main.main, autostart: false, settings: ["HOME=/home/ann", setting], () => {
    launch(on_first_trail).quit(">")
    expect read_file_bytes(path) is not none
    expect (read_file_bytes(logbook_path) is none) == (path != logbook_path)
  })
}

test "with no home folder, it says from the start that it can't write" with scenarios {
  scenarios.run(main.main, autostart: false, () => {
    game = launch(on_first_trail, [cannot_write])
    game.press(">l", ["under way", cannot_write])
    game.quit()
    expect game.process.stderr() == "mules: can't write the logbook\n"
  })
}
