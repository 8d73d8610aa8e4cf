// When the screen says that there's no way through.
import /src/helpers { no_way }
import ./player { Player }

test "a dead end is announced at once, and until it's undone" {
  var player = Player.stranded()
  expect player.screen().contains("Steps 14 · Knots 3 · Score 29") and player.sees_in_red(no_way)
  expect player.game().hints == 0
  expect player.press("<").contains(no_way)
  expect player.press_slowly("+-").contains(no_way)
  expect player.press("u").contains(no_way)
  screen = player.press("u")
  expect screen.contains("Score 28") and not screen.contains(no_way)
  expect player.press("h".repeat(40)).contains("Score 47") and player.game().is_clear()
}

test "a dead end outlasts hints and switches, and comes back with an undone restart" {
  var player = Player.stranded()
  for key in "h<\th".chars {
    _ = player.press("{key}")
    expect player.sees_in_red(no_way) and player.game().hints == 0
  }

  expect not player.press("r").contains(no_way)
  expect player.press("u").contains(no_way)
}

test "a refusal hides a dead end for just one key" {
  var player = Player.stranded()
  expect player.press("9").contains("This string has no rope with that number.")
  expect player.press_slowly(each("<", "\t", "h", "+-", "np", "ru", "?q", "ll", "p", "x"))
    .contains(no_way)
}

test "a delivery that isn't known to be a dead end is still cheered" {
  set_time_limit(120s)
  var player = Player.new(:toeholds, number: 9)
  expect player.press(">>>>").contains("Delivered! Mule A stays at the stop for its oats.")
}
