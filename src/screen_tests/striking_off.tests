// The question that x asks, and what y then does to a trail.
import /src/game { Game }
import /src/generator { generate }
import /src/helpers { no_way, par_keys }
import ./player { Player, smallest_window }

const logbook_keys = "↑ ↓ pgup pgdn select enter go there x strike off esc l close q quit"

test "x and y strike off the selected trail, and p still goes back through it" {
  var player = Player.new(:meeting, smallest_window)
  _ = player.press_slowly(">n>>n>>>l")
  rows = player.rows()
  expect rows.map(row => row[..4]) == ["1 1 ", "1 2 ", "1 3 "]
  expect player.last_line() == logbook_keys
  expect not player.press("^x").contains("quit")
  expect player.last_line() == "Strike off level 1, trail 2? y yes, any other key no"
  _ = player.press("y")
  expect player.rows() == [rows[0], rows[2]] and player.selected_row() == rows[2]
  expect player.last_line() == logbook_keys
  _ = player.press("\x1b")
  expect player.shows(:meeting, 3, "Steps 3")
  _ = player.tap("p")
  expect player.shows(:meeting, 2, "Steps 0") and player.game() == Game.new(generate(:meeting, 2))
  _ = player.tap("p")
  expect player.shows(:meeting, 1, "Steps 1")
}

test "the row after a struck-off trail's is selected, or else the last" {
  (keys, selected) = each(("^^xy", 1), ("xy", 1), ("^^xyxy", 2), ("xyxy", 0))
  var player = Player.new(:meeting)
  _ = player.press_slowly(">n>n>l")
  rows = player.rows()
  _ = player.press(keys)
  expect player.selected_row() == rows[selected]
}

test "striking off the current trail clears its dead end and its selection" {
  var player = Player.stranded()
  expect player.shows(:squeeze, 5, "Score 29") and player.screen().contains("Rosa:")
  expect player.screen().contains(no_way)
  screen = player.press("lxyl")
  expect player.shows(:squeeze, 5, "Score 0") and screen.contains("Mae:")
  expect not screen.contains(no_way) and player.game() == Game.new(generate(:squeeze, 5))
}

test "striking off a trail doesn't make a clear after a hint unaided" {
  var player = Player.new(:meeting)
  expect player.press_slowly(each("hhlxy", "hhnlxy")).contains("No trails yet.")
  _ = player.press("lp")
  if each(true, false) { player = player.next_day() }
  expect player.press("l").contains("No trails yet.")
  expect player.press("l{par_keys}").contains("Trail clear with 2 hints.")
  expect player.press("l").contains("1 trail cleared · 0 stars unaided")
  expect player.rows() == ["1 1 13 13 ★★★ - 2"]
}

test "any key but y only takes the question away" {
  var player = Player.new(:meeting)
  before = player.press_slowly(each(">>l", ">n>n>l^"))
  (alt_y, ctrl_y, pasted_y) = ("\x1by", "\x19", "\x1b[200~y\x1b[201~")
  for key in ["q", "\x1b", "\r", "x", "l", "n", "^", "v", "\t", "Y", alt_y, ctrl_y, pasted_y] {
    expect player.press("x").contains("Strike off level 1")
    expect player.press(key) == before and not player.session.has_quit()
    expect player.press("y") == before
  }
}

test "x and y do nothing outside the logbook" {
  var player = Player.new(:meeting)
  before = player.press(">>l\x1b")
  expect before.contains("Steps 2") and player.press("x") == before and player.press("y") == before
  expect player.press("xly").contains("under way")
}

test "the mouse doesn't answer the question, or move the selection away from it" {
  // These are a click on the first row, and the wheel.
  mouse = each("\x1b[<0;3;4M\x1b[<0;3;4m", "\x1b[<64;3;4M")
  var player = Player.new(:meeting)
  asked = player.press_slowly(">n>n>lx")
  rows = player.rows()
  expect player.tap(mouse) == asked and player.selected_row() == rows[2]
  _ = player.press("y")
  expect player.rows() == rows[..2] and player.selected_row() == rows[1]
  _ = player.tap(mouse)
  expect player.selected_row() == rows[0]
}

test "a question that a small window hides can't be answered" {
  var player = Player.new(:meeting)
  asked = player.press(">lx")
  player.session.resize((79, 24))
  expect player.press("y").contains("Enlarge it")
  player.session.resize((80, 24))
  expect player.screen() == asked
}

test "the question outlasts the scouting behind it, and still means the trail that it names" {
  var player = Player.new(:meeting, number: 28)
  _ = player.press_slowly(">n>>")
  player = Player.new(:meeting, number: 27, logbook: player.app.logbook.value)
  expect player.tap("nlx").contains("trail 28?") and player.app.tour.here.number == 28
  expect player.press("").contains("trail 28?") and player.app.tour.here.number == 29
  _ = player.press("y")
  expect player.rows() == ["1 29 13 - - 0 under way"]
  expect player.press("l").contains("Steps 2")
}

test "the longest question fits, and a trail that's struck off as it's scouted starts afresh" {
  var player = Player.new(:meeting, number: u32.max_value())
  start = player.game()
  _ = player.press(">")
  logbook = player.app.logbook.value
  player = Player.scouting(:meeting, smallest_window, u32.max_value(), logbook)
  _ = player.tap("lx")
  expect player.last_line() == "Strike off level 1, trail 4294967295? y yes, any other key no"
  expect player.tap("yl").contains("Scouting")
  expect player.press("l").contains("No trails yet.") and player.game() == start
}

test "a cleared trail stays, and the heading doesn't change when another goes" {
  heading = "1 trail cleared · 2 stars unaided"
  var player = Player.new(:meeting, smallest_window)
  before = player.press_slowly("><{par_keys}rn>l^")
  expect before.contains(heading) and player.rows().size == 2
  expect player.press("x").contains(heading)
  expect player.last_line() == "A cleared trail stays in the logbook."
  expect player.press("y") == before
  for key in "vxy".chars { expect player.press("{key}").contains(heading) }
  expect player.rows() == ["1 1 13 15 ★★☆ 15 ★★☆ 0"] and player.rows() == [player.selected_row()]
}

test "the key after x on a cleared trail works as usual" {
  key = each("v", "\r", "\x1b", "l", "ll", "x", "q")
  var told = Player.new(:meeting), other = Player.new(:meeting)
  _ = told.press_slowly("{par_keys}n>l^x")
  _ = other.press_slowly("{par_keys}n>l^")
  expect told.press(key) == other.press(key) and told.selected_row() == other.selected_row()
  expect told.session.has_quit() == (key == "q")
}
