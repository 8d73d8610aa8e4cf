// What a later run gets back, however the earlier one ended.
import server/scenarios { wait }
import /src/helpers { no_way, par_keys, stranding_keys }
import ./machine { at_home, launch, on_first_trail }

test "a restarted attempt is there the next day, and the way back isn't" with scenarios {
  at_home(() => {
    launch(on_first_trail).quit(">>1<r")
    game = launch("", ["Level 1: First Meeting · Trail 1\n", "Score 0"])
    before = game.screen()
    game.press("p", [before])
    game.press("u", ["Steps 2 · Knots 1 · Score 7"])
    game.press("u", ["Score 2"])
    game.press("l", ["0 trails cleared · 0 stars unaided", "Hints\n1 1 13 - - 0 under way\n\n"])
  })
}

test "bests, hints and the trail last shown carry over several days" with scenarios {
  at_home(() => {
    first = launch(on_first_trail)
    first.press("><{par_keys}", ["Best 15 · Par 13"])
    first.press("u", ["Score 14", "Best 15"])
    first.press("r{"><".repeat(4)}{par_keys}", ["Score 21", "★ ☆ ☆", "Best 15"])
    first.press("l", ["1 trail cleared · 2 stars unaided"])
    first.quit("lrhhhhh")

    second = launch(on_first_trail, ["Steps 5"])
    second.press("r{par_keys}", [
      "Trail clear with 5 hints. That's par, and can't be beaten!",
      "Best 13 · Par 13",
    ])
    second.press("l", ["1 trail cleared · 2 stars unaided", "\n1 1 13 13 ★★★ 15 ★★☆ 5\n"])
    second.press("ln", ["Trail 2\n"])
    second.press(">>>>\t^<<\t>>><<<", ["Trail clear", "Score 13"])
    second.press("\r", ["Level 2: Tight Squeeze · Trail 3\n", "Steps 0"])
    second.press("l", [
      "2 trails cleared · 5 stars unaided",
      "15 ★★☆ 5\n1 2 13 13 ★★★ 13 ★★★ 0\n\n",
    ])
    second.press("vv\r", ["Level 1: First Meeting · Trail 2\n", "Trail clear"])
    second.press("p", ["Level 2: Tight Squeeze · Trail 3\n"])
    second.quit()

    launch("", ["Level 2: Tight Squeeze · Trail 3\n"]).quit()
  })
}

test "a dead end outlasts a kill or a power cut" with scenarios {
  at_home(() => {
    killed = launch("--level 2 --trail 5")
    killed.press(stranding_keys, [no_way])
    if each(true, false) { killed.process.signal(:kill) } else { scenarios.power_loss() }
    game = launch("", ["Level 2: Tight Squeeze · Trail 5\n", "Score 29", "\nRosa:", no_way])
    game.press("u", ["Score 28"])
    expect not game.shows([no_way]) and not game.shows(["Not saving"])
  })
}

test "no way of ending loses the last move, even while an earlier one is being saved"
    with scenarios {
  at_home(() => {
    game = launch(on_first_trail)
    for _ in 0..2 {
      game.send(">")
      wait(20ms)
    }

    match each(0..5) {
      0 => game.send("q")
      1 => game.send("\x03")
      2 => game.process.signal(:hup)
      3 => game.process.signal(:term)
      else => game.process.close_input()
    }

    expect game.process.wait_for_exit(1s) is not none
    _ = launch("", ["Steps 2"])
  })
}
