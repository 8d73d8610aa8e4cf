// The keys that move, undo and restart.
import /src/level { Level }
import ./player { Player }

test "README.md's first trail goes as it says" {
  var player = Player.new(:meeting)
  for (keys, text) in [
    (">>>", "Steps 3 · Knots 0 · Score 3"),
    ("\t<v<<", "Steps 7 · Knots 0 · Score 7"),
    ("\t>>", "Delivered! Mule A stays at the stop for its oats."),
    (">>", "Mae is through, and heads home."),
    ("<<", "Trail clear. That's par, and can't be beaten!"),
  ] {
    expect player.press(keys).contains(text)
  }

  expect player.screen().contains("★ ★ ★") and player.press("\r").contains("Level 2")
}

test "keys move, untie, undo and restart" {
  var player = Player.new(:meeting)
  expect player.press(">>1<").contains("Steps 2 · Knots 1 · Score 7")
  expect player.press("u <").contains("Steps 3 · Knots 0 · Score 3")
  expect player.press("r").contains("Score 0")
}

test "it lists what each key would do, and explains a refusal" {
  var player = Player.new(:meeting)
  expect player.press("").contains("Mae:  → walk")
  expect player.press(">").contains("Mae:  ← back  → walk")
  expect player.press("").contains("1 untie A")
  expect player.press("1").contains("Mae:  ← tie on A  → walk")
  expect player.press("1").contains("This string has no rope with that number.")
  expect player.press(" ").contains("Rosa:  ← walk")
}

test "each level's solution can be typed in, and scores par" {
  set_time_limit(120s)
  var player = Player.new(each(Level.all))
  puzzle = player.game().attempt.puzzle
  for move in puzzle.solution { player.make(move) }
  expect player.game().is_clear() and player.game().attempt.score == puzzle.par
}

test "Backspace undoes a move, or a restart" {
  backspace = "\x7f"
  var player = Player.new(:meeting)
  expect player.press(">>1<").contains("Steps 2 · Knots 1 · Score 7")
  undone = player.press(backspace)
  expect undone.contains("Steps 2 · Knots 0 · Score 2")
  expect player.press("r").contains("Score 0") and player.press(backspace) == undone
}

test "u after a restart brings back the attempt, and then undoes its moves" {
  var player = Player.new(:meeting)
  attempt = player.press(">>1<")
  expect attempt.contains("Steps 2 · Knots 1 · Score 7")
  expect player.press("rr").contains("Score 0")
  expect player.press("u") == attempt
  expect player.press("u").contains("Steps 2 · Knots 0 · Score 2")
}

test "a move or a hint after a restart gives up the old attempt" {
  var player = Player.new(:meeting)
  expect player.press(">>1<r{each(">", "h")}").contains("Steps 1")
  undone = player.press("u")
  expect undone.contains("Score 0") and player.press("u") == undone
}

test "a switch of handler or a refused move after a restart keeps the old attempt" {
  var player = Player.new(:meeting)
  attempt = player.press(">>1<\t")
  expect player.press("r{each("\t", "<", "\t\t9r")}u") == attempt
}

test "a restart with no moves made changes nothing" {
  var player = Player.new(:meeting)
  before = player.press(each("\t", "\t<u"))
  expect player.press("r") == before
}
