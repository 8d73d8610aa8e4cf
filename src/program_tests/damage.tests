// A logbook that's damaged, or isn't this run's, is never replaced.
import server/scenarios { read_file, read_file_bytes, wait, write_file }
import /src/helpers { par_keys }
import ./machine {
  at_home, cannot_write, launch, logbook_path, on_first_trail, write_ill_fitting_logbook,
}

test "a damaged logbook is left as it is, and play goes on" with scenarios {
  at_home(() => {
    launch(on_first_trail).quit(par_keys)
    write_file(logbook_path, "mule")
    game = launch(on_first_trail, ["Steps 0", "Not saving: can't read the logbook"])
    expect not game.shows(["Best"])
    game.press(par_keys, ["Trail clear", "Not saving: can't read the logbook"])
    game.quit()
    expect read_file(logbook_path) == "mule"
  })
}

test "a logbook whose entry doesn't fit its trail is left as it is" with scenarios {
  at_home(() => {
    contents = write_ill_fitting_logbook(number: 1)
    launch("", ["Steps 0", "Not saving: can't read the logbook"]).quit(par_keys)
    expect read_file_bytes(logbook_path) == contents
  })
}

test "trying again never replaces a logbook from elsewhere" with scenarios {
  at_home(() => {
    launch(on_first_trail).quit(">>>")
    other = read_file_bytes(logbook_path) else panic("it was saved")
    scenarios.remove_file(logbook_path)

    game = launch(on_first_trail)
    game.press(">", ["Steps 1"])
    write_file(logbook_path, other)
    game.press(">", ["Steps 2", cannot_write])
    wait(5s)
    expect game.shows([cannot_write]) and read_file_bytes(logbook_path) == other
    game.quit()
    expect game.process.stderr() == "mules: can't write the logbook\n"
    _ = launch("", ["Steps 3"])
  })
}

test "quitting doesn't call the logbook saved once damage has stopped the saving" with scenarios {
  at_home(() => {
    _ = write_ill_fitting_logbook(number: 2)
    game = launch(on_first_trail)
    Disk.draft_in_turn.answer_next(:failed(:denied))
    game.press(">", ["Steps 1"])
    is_damage_found = each(true, false)
    if is_damage_found { game.press("n>", ["Not saving: can't read the logbook"]) }
    game.quit()
    word = if is_damage_found { "can't read the logbook" } else { "the logbook is saved" }
    expect game.process.stderr() == "mules: {word}\n"
  })
}
