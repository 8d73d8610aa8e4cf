// Only one copy of the game saves at a time.
import sim
import server/scenarios { read_file_bytes, set_disk_fault, wait }
import /src/helpers { par_keys }
import ./machine { SimulatedGame, at_home, launch, logbook_path, on_first_trail }

test "a second copy doesn't save, and nor does --no-save" with scenarios {
  at_home(() => {
    first = launch(on_first_trail)
    first.press(">>", ["Steps 2"])
    second = launch(on_first_trail, ["Steps 0", "Not saving: open in another window"])
    second.press(par_keys, ["Trail clear", "Not saving: open in another window"])
    first.quit()
    second.quit("u<")

    third = launch("", ["Steps 2"])
    expect not third.shows(["Best"]) and not third.shows(["Not saving"])
    saved = read_file_bytes(logbook_path)
    unsaved = launch("--no-save {on_first_trail}", ["Steps 0"])
    unsaved.press("l", ["No trails yet."])
    third.quit()
    unsaved.press("l>l", ["under way"])
    expect not unsaved.shows(["Not saving"])
    unsaved.quit()
    expect read_file_bytes(logbook_path) == saved
  })
}

test "of two copies that start together, just one saves" with scenarios {
  at_home(() => {
    copies = simulate(only: [], () => {
      // Longer delays can add up to a disk that doesn't answer, which the next test covers.
      sim.set_max_delay(300ms)
      started = [1, 2].map(_ => SimulatedGame.new(on_first_trail))
      wait(20s)
      started
    })

    expect copies.count(game => game.shows(["Not saving: open in another window"])) == 1
    for game in copies {
      game.quit(if game.shows(["Not saving"]) { ">" } else { ">>" })
    }

    _ = launch("", ["Steps 2"])
  })
}

test "a second copy whose lock gets no answer in time is kept out at its first move"
    with scenarios {
  at_home(() => {
    first = launch(on_first_trail)
    first.press(">>", ["Steps 2"])
    set_disk_fault(:stalled("/home/ann"))
    second = SimulatedGame.new(on_first_trail)
    wait(11s)
    set_disk_fault(:ok)
    second.press("", ["Steps 2"])
    second.press(">", ["Steps 3", "Not saving: open in another window"])
    second.quit()
    first.quit()
    _ = launch("", ["Steps 2"])
  })
}
