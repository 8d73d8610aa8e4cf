// Passing over a trail number that gives the same puzzle again.
import /src/game { Game }
import /src/generator { generate }
import /src/level { Level }
import ./player { Player }

test "n passes over the same puzzle, and p goes back to the one that was left" {
  set_time_limit(120s)
  (level, from, old_par, to, new_par) =
    each((Level.meeting, u32(27), 17, u32(29), 13), (Level.strings, u32(70), 25, u32(72), 29))
  var player = Player.new(level, number: from)
  expect player.shows(level, from, "Par {old_par}")
  for _ in 0..2 {
    _ = player.press("n")
    expect player.shows(level, to, "Par {new_par}")
    _ = player.tap("p")
    expect player.shows(level, from, "Par {old_par}")
  }
}

test "Enter passes over the same puzzle at the last level" {
  set_time_limit(120s)
  var player = Player.new(:knotty, number: 394)  // 395 has the same ledges, drawn in another order.
  while not player.game().is_clear() { _ = player.press("h") }
  _ = player.press("\r")
  expect player.shows(:knotty, 396, "Score 0")
}

test "a repeat can still be reached by its level and number, and n still passes over it" {
  var player = Player.new(:meeting, number: 27)
  _ = if each(true, false) { player.press_slowly("+n-") } else { player.press("n+-") }
  expect player.shows(:meeting, 28, "Par 17")
  _ = player.press(">")
  while player.trail() != (Level.meeting, u32(27)) { _ = player.tap("p") }
  _ = player.press("n")
  expect player.shows(:meeting, 29, "Par 13")
  _ = player.press_slowly("p+n-")
  expect player.shows(:meeting, 28, "Steps 1")
}

test "a repeat that's chosen from the logbook isn't passed over" {
  var player = Player.new(:meeting, number: 28)
  _ = player.press(">")
  player = Player.new(:meeting, number: 27, logbook: player.app.logbook.value)
  _ = player.press("nl\r")
  expect player.shows(:meeting, 28, "Steps 1")
}

test "n during scouting still passes over the puzzle that was last shown" {
  var player = Player.new(:meeting, number: 1427)
  _ = player.press("nn")
  expect player.shows(:meeting, 1430, "Score 0")
}

test "the rules stay open while a repeat is passed over" {
  var player = Player.new(:meeting, number: 27)
  expect player.press("n?").contains("Rules of the trail") and player.app.tour.here.number == 29
}

// All that's below the heading, when the program is started on this trail.
fn picture_of(level: Level, number: u32) -> Text {
  var player = Player.new(level, number: number)
  player.screen().cut('\n').1 else panic("there's more than a heading")
}

test "n lands on the next number that looks any different" {
  set_time_limit(120s)
  (level, first, last) = each(
    (Level.meeting, u32(1), u32(100)),
    (Level.meeting, u32(1425), u32(1432)),  // Three in a row are the same.
    (Level.squeeze, u32(140), u32(150)),    // Two list the same ledges in different orders.
  )
  var player = Player.new(level, number: first)
  var passed_over = 0
  while player.app.tour.here.number < last {
    from = player.app.tour.here.number
    var to = from + 1
    while picture_of(level, to) == picture_of(level, from) { to += 1 }
    _ = player.press("n")
    expect player.trail() == (level, to) and player.game() == Game.new(generate(level, to))
    passed_over += to - from - 1
  }

  expect passed_over > 0
}
