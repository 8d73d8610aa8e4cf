// Scouting a trail, going to another, and coming back.
import random
import /src/game { Game }
import /src/generator { generate }
import /src/level { Level }
import ./player { Player }

test "it says that it's scouting, and then shows the trail" {
  var player = Player.scouting(:meeting)
  expect player.screen().contains("Scouting")
  screen = player.press("")
  expect screen.contains("Level 1: First Meeting · Trail 1") and screen.contains("Par 13")
  expect screen.contains("Stop A") and screen.contains("quit")
}

test "keys are read while a trail is scouted, and none is kept for the trail that's found" {
  set_time_limit(120s)
  (keys, level, number) =
    each((">h1", Level.strings, 3), ("n", Level.strings, 4), ("-", Level.squeeze, 3))
  var player = Player.scouting(:strings, number: 3)
  _ = player.screen()
  player.tick()
  expect player.screen().contains("Scouting")
  _ = player.press(keys)
  expect player.game() == Game.new(generate(level, number))
}

test "Enter goes on to the next level only once the trail is clear" {
  var player = Player.new(:meeting)
  expect player.press("\r").contains("Level 1")
  for move in player.game().attempt.puzzle.solution { player.make(move) }
  expect player.press("\r").contains("Level 2: Tight Squeeze · Trail 2")
}

test "other trails and levels can be chosen" {
  var player = Player.new(:meeting)
  expect player.press("-n").contains("Level 1: First Meeting · Trail 2")
  screen = player.press("++-")
  expect screen.contains("Level 2") and screen.contains("Par")
}

test "= goes up a level as + does, and neither does anything at the last" {
  set_time_limit(120s)
  var player = Player.new(:sorting, number: 4)
  screen = player.press("=")
  expect screen.contains("Level 7: Knot Gulch · Trail 4\n") and screen.contains("Par 49")
  moved = player.press(">")
  expect moved.contains("Steps 1") and player.press("=") == moved and player.press("+") == moved
  expect player.press("p").contains("Level 6: Sorting Office · Trail 4\n")
}

test "after the last trail number comes the first" {
  var player = Player.new(:meeting, number: 4294967295)
  last = player.screen()
  expect player.press("n").contains("Level 1: First Meeting · Trail 0\n")
  expect player.press("p") == last
  while not player.screen().contains("Trail clear") { _ = player.press("h") }
  expect player.press("\r").contains("Level 2: Tight Squeeze · Trail 0\n")
}

test "a trail shows at once as it was left, and u still works" {
  (keys, after_undo) =
    each((">>1<\t", "Score 2"), (">>1<r", "Score 7"), ("h".repeat(13), "Score 12"))
  var player = Player.new(:meeting)
  left = player.press(keys)
  expect player.press_slowly("+>").contains("Level 2")
  expect player.tap("-") == left
  expect player.press("u").contains(after_undo)
}

test "p goes back through the trails that were left, and stops at the first" {
  var player = Player.new(:meeting)
  _ = player.press(">>n")
  expect player.shows(:meeting, 2, "Score 0")
  _ = player.press(">+")
  expect player.shows(:squeeze, 2, "Score 0")
  _ = player.tap("p")
  expect player.shows(:meeting, 2, "Steps 1")
  first = player.tap("p")
  expect player.shows(:meeting, 1, "Steps 2")
  expect player.tap("p") == first
  _ = player.tap("n")
  expect player.shows(:meeting, 2, "Steps 1")
  expect player.tap("u").contains("Steps 0")
}

test "one p takes back Enter, and the trail is still clear" {
  var player = Player.new(:meeting)
  cleared = player.press("h".repeat(13))
  _ = player.press("\r")
  expect player.shows(:squeeze, 2, "Score 0") and player.tap("p") == cleared
}

test "p passes over trails that never showed, and works during scouting" {
  var player = Player.new(:meeting)
  first = player.press(">")
  expect player.tap(each("n", "nn+", "++-")).contains("Scouting")
  if each(true, false) { expect player.press("").contains("Score 0") }
  expect player.tap("p") == first
}

test "p has nowhere to go until a trail has shown" {
  var player = Player.scouting(:meeting)
  _ = player.press("np")
  _ = player.press("p")
  expect player.shows(:meeting, 2, "Score 0")
}

test "p doesn't stop at the trail that's on the screen" {
  var player = Player.new(:meeting)
  first = player.press(">")
  _ = player.press("n")
  _ = player.tap(each("-", "+-", "+-+-"))
  expect player.shows(:meeting, 2, "Score 0") and player.tap("p") == first
}

// What a player could note down about a trail as they leave it.
type Note { screen: Text, game: Game }

test "whatever is done elsewhere, each trail is as it was left, hints and all" (seed: Int) {
  set_time_limit(120s)
  var rng = random.new(seed), player = Player.new(:meeting), notes = Map<(Level, u32), Note>()
  for _ in 0..60 {
    here = player.trail()
    notes[here] = Note { screen: player.screen(), game: player.game() }

    // This keeps to the two levels whose trails are quick to find.
    keys = if here.0 is :meeting { "<>>^v1\thhurnp+++" } else { "<>>^v1\thhurnp---" }
    at = rng.below(keys.size)
    screen = player.press(keys[at..at + 1])
    if player.trail() == here { continue }
    if notes.get(player.trail()) is some(note) {
      expect screen == note.screen and player.game() == note.game
    } else {
      expect player.game()
        == Game.new(generate(player.app.tour.here.level, player.app.tour.here.number))
    }
  }
}
