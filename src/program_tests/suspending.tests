// Ctrl-Z saves first, and never waits long.
import server/scenarios { DiskFault, set_disk_fault, wait }
import /src/helpers { par_keys }
import ./machine { at_home, disk_changes, launch, on_first_trail }

test "Ctrl-Z saves a quick clear before it suspends" with scenarios {
  at_home(() => {
    game = launch(on_first_trail)
    if each(true, false) {
      for key in par_keys.chars {
        game.send("{key}")
        wait(40ms)
      }

      _ = game.suspend()
    } else {
      _ = game.suspend(par_keys)
    }

    game.process.signal(:kill)
    _ = launch("", ["Steps 13", "Best 13 · Par 13"])
  })
}

test "Ctrl-Z suspends although the disk fails or hangs, and fg goes on trying" with scenarios {
  at_home(() => {
    game = launch(on_first_trail)
    game.press(">", ["Steps 1"])
    set_disk_fault(each(DiskFault.full, DiskFault.stalled("/home/ann")))
    _ = game.suspend(">")
    wait(each(1s, 1m))
    set_disk_fault(:ok)
    game.process.signal(:cont)
    wait(2s)
    expect game.shows(["Steps 2"]) and not game.shows(["Not saving"])
    game.process.signal(:kill)
    _ = launch("", ["Steps 2"])
  })
}

test "Ctrl-Z suspends at once with nothing owed, or in a run that isn't saving" with scenarios {
  at_home(() => {
    saving = launch(on_first_trail)
    saving.press(">", ["Steps 1"])
    expect launch(on_first_trail, ["open in another window"]).suspend(">") < 50ms
    expect launch("--no-save {on_first_trail}").suspend(">") < 50ms
    changes = disk_changes()
    expect saving.suspend() < 50ms and disk_changes() == changes
  })
}
