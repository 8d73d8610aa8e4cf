// What lasts of striking off, and quitting at its question.
import server/scenarios
import /src/helpers { par_keys }
import ./machine { at_home, launch, on_first_trail }

test "a struck-off trail is still gone the next day, until its first move" with scenarios {
  at_home(() => {
    first = launch(on_first_trail)
    first.press(">n", ["Trail 2\n"])
    first.press(">>n", ["Trail 3\n"])
    first.press(">>>l^xy\x1b", ["Trail 3\n", "Steps 3"])
    first.press("p", ["Trail 2\n", "Steps 0"])
    first.press("p", ["Trail 1\n", "Steps 1"])
    first.quit()

    second = launch("--level 1 --trail 2", ["Steps 0"])
    second.press("l", ["Hints\n1 1 13 - - 0 under way\n1 3 "])
    second.press("\x1b", ["Steps 0"])
    second.press(">l", ["Hints\n1 1 13 - - 0 under way\n1 2 13 - - 0 under way\n1 3 "])
  })
}

test "u brings back nothing of a struck-off trail, which is still the last shown" with scenarios {
  at_home(() => {
    first = launch(on_first_trail)
    first.press(">>1<rlxy", ["No trails yet."])
    empty = first.screen()
    first.press("x", [empty])
    expect not first.shows(["strike off"])
    first.press("\x1b", ["Score 0"])
    first.press("u", ["Score 0"])
    first.quit()

    second = launch("", ["Level 1: First Meeting · Trail 1\n"])
    second.press("u", ["Score 0"])
    second.press("l", ["No trails yet."])
  })
}

test "in a run that isn't saving, a trail is struck off for just that run" with scenarios {
  at_home(() => {
    launch(on_first_trail).quit(">>")
    unsaved = launch("--no-save {on_first_trail}")
    unsaved.press(">lxy", ["No trails yet."])
    unsaved.quit()
    _ = launch("", ["Steps 2"])
  })
}

test "striking off outlasts a kill or a power cut, and so do the trail's hints" with scenarios {
  at_home(() => {
    killed = launch(on_first_trail)
    killed.press("h", ["Steps 1"])
    killed.press("lxy", ["No trails yet."])
    if each(true, false) { killed.process.signal(:kill) } else { scenarios.power_loss() }
    game = launch("", ["Steps 0"])
    game.press("l", ["No trails yet."])
    game.press("l{par_keys}l", ["1 trail cleared · 0 stars unaided", "\n1 1 13 13 ★★★ - 1\n"])
  })
}

test "Ctrl-C quits at the question, and other control keys only take it away" with scenarios {
  at_home(() => {
    game = launch(on_first_trail)
    game.press(">>lx", ["Strike off level 1, trail 1?"])
    for key in ["\x0c", "\x1a"] {  // Ctrl-L and Ctrl-Z
      game.press(key, ["x strike off"])
      game.press("x", ["Strike off level 1, trail 1?"])
    }

    game.send("\x03")
    expect game.process.wait_for_exit(1s) == 130
    _ = launch("", ["Steps 2"])
  })
}

test "q quits at a question that a small window hides, and strikes nothing off" with scenarios {
  at_home(() => {
    game = launch(on_first_trail)
    game.press(">lx", ["Strike off level 1, trail 1?"])
    game.process.resize(79, 24)
    game.press("", ["Enlarge it"])
    game.quit()
    expect game.process.stderr() == "" and game.has_left_screen()
    _ = launch("", ["Steps 1"])
  })
}
