// The verdict on a clear, with its stars, hints and bests.
import /src/helpers { par_keys }
import ./player { Player }

test "the verdict compares the score with par" {
  (detour, verdict, stars) = each(
    ("", "That's par", "★ ★ ★"),
    ("><1<", "Trail clear, 7 over par. It can be done in 13 steps and 0 knots.", "★ ☆ ☆"),
  )
  var player = Player.new(:meeting)
  _ = player.press(detour)
  for move in player.game().attempt.puzzle.solution { player.make(move) }
  expect player.screen().contains(verdict) and player.screen().contains(stars)
}

test "h plays the next move, and the verdict owns up to it" {
  var player = Player.new(:meeting)
  expect player.press("h".repeat(20)).contains("Trail clear with 13 hints. That's par")
}

test "the verdict counts the hints from an earlier visit" {
  var player = Player.new(:meeting)
  back = player.press_slowly("hhhhh+-")
  expect player.press("r" + "h".repeat(13))
    .contains("Trail clear with 18 hints. That's par, and can't be beaten!")
  expect back.contains("Steps 5")
}

test "a best shows at the top, and outlasts undo, restart and a worse clear" {
  var player = Player.new(:meeting)
  expect not player.press("><").contains("Best")
  expect player.press(par_keys).contains("Best 15 · Par 13")
  expect player.press("u").contains("Score 14") and player.screen().contains("Best 15 · Par 13")
  expect player.press("r").contains("Best 15 · Par 13")
  screen = player.press("><".repeat(4) + par_keys)
  expect screen.contains("Score 21") and screen.contains("★ ☆ ☆")
  expect screen.contains("Best 15 · Par 13")
  expect player.press("ru").contains("Best 15 · Par 13")
  expect player.press("r" + par_keys).contains("Best 13 · Par 13")
}

test "a clear isn't unaided after a hint, even one that was undone or made the last move" {
  var player = Player.new(:meeting)
  _ = player.press(each("hu" + par_keys, "hr" + par_keys, par_keys.trim_suffix("<") + "h"))
  expect player.screen().contains("Best 13") and player.game().bests.unaided is none
}
