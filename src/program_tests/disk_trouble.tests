// A save that fails is tried again, and play goes on meanwhile.
import server/scenarios { DiskFault, becomes_true, set_disk_fault, wait }
import /src/helpers { par_keys }
import ./machine {
  SimulatedGame, at_home, cannot_write, launch, on_first_trail, set_folder_writable,
}

test "a clear that couldn't be written is saved with no key pressed" with scenarios {
  at_home(() => {
    game = launch(on_first_trail)
    game.press("><", ["Steps 2"])
    set_folder_writable(false)
    game.press(par_keys, ["Best 15 · Par 13", cannot_write])
    wait(5s)
    set_folder_writable(true)
    wait(2s)
    expect not game.shows(["Not saving"])
    game.process.signal(:kill)
    _ = launch("", ["Steps 15", "Best 15 · Par 13"])
  })
}

test "striking off that couldn't be written is saved with the logbook still open" with scenarios {
  at_home(() => {
    game = launch(on_first_trail)
    game.press(">>", ["Steps 2"])
    set_disk_fault(:full)
    game.press("lxy", ["No trails yet.", cannot_write])
    set_disk_fault(:ok)
    wait(2s)
    expect game.shows(["No trails yet."]) and not game.shows(["Not saving"])
    game.process.signal(:kill)
    launch("", ["Steps 0"]).press("l", ["No trails yet."])
  })
}

test "once a disk has recovered, nothing is lost by moving on or quitting at once" with scenarios {
  at_home(() => {
    game = launch(on_first_trail)
    game.press(">", ["Steps 1"])
    set_disk_fault(each(DiskFault.full, DiskFault.error))
    game.press(">", ["Steps 2", "Not saving: can't write the logbook"])
    set_disk_fault(:ok)
    is_changed = each(true, false)
    if is_changed {
      game.press(">", ["Steps 3"])
      expect not game.shows(["Not saving"])
    }

    game.quit()
    _ = launch("", [if is_changed { "Steps 3" } else { "Steps 2" }])
  })
}

test "a disk that hangs doesn't hold up play, or quitting for ever" with scenarios {
  at_home(() => {
    game = launch(on_first_trail)
    game.press(">", ["Steps 1"])
    set_disk_fault(:stalled("/home/ann"))
    game.press(">", ["Steps 2"])
    game.press(">", ["Steps 3"])
    expect becomes_true(10s, () => game.shows(["Not saving: can't write the logbook"]))
    game.send("q")
    expect game.process.wait_for_exit(30s) == 0
    expect game.process.stderr().contains("mules: can't write the logbook")
    set_disk_fault(:ok)
    _ = launch("", ["Steps 1"])
  })
}

test "whatever fails during a save, the logbook opens with all that it held" with scenarios {
  set_time_limit(120s)
  at_home(() => {
    launch(on_first_trail).quit("><{par_keys}r>")
    simulate(() => {
      game = SimulatedGame.new("")
      wait(1s)
      game.send(">")
      wait(1s)
      game.process.signal(:kill)
    })

    game = launch("", ["Best 15"])
    expect not game.shows(["Not saving"]) and (game.shows(["Steps 1"]) or game.shows(["Steps 2"]))
  })
}
