// The logbook's page: its rows, its totals and its keys.
import /src/helpers { par_keys }
import /src/logbook { Logbook, TrailId }
import ./player { Player, smallest_window }

test "an empty logbook says so, and Esc, l or Enter closes it" {
  var player = Player.new(:meeting)
  before = player.screen()
  expect player.press("l").contains("No trails yet.")
  expect player.press(each("\x1b", "l", "\r")) == before
}

test "the logbook has a row for each trail, with its bests, hints and progress" {
  var player = Player.new(:meeting)
  expect player.press(">>l").contains("0 trails cleared · 0 stars unaided")
  expect player.rows() == ["1 1 13 - - 0 under way"]
  _ = player.press("lrl")
  expect player.rows() == ["1 1 13 - - 0"]
  expect player.press("l{"><".repeat(4)}{par_keys}l").contains("1 trail cleared · 1 star unaided")
  expect player.rows() == ["1 1 13 21 ★☆☆ 21 ★☆☆ 0"]
  _ = player.press("lr{"h".repeat(13)}un")
  expect player.press("{"h".repeat(13)}l").contains("2 trails cleared · 1 star unaided")
  expect player.rows() == ["1 1 13 13 ★★★ 21 ★☆☆ 13 under way", "1 2 13 13 ★★★ - 13"]
  expect player.selected_row() == "1 2 13 13 ★★★ - 13"
}

test "a long logbook is in order, scrolls, and stops at its ends" {
  set_time_limit(120s)
  var player = Player.new(:meeting), logbook = Logbook {}
  _ = player.press(">")
  for number in reverse u32(0)..1000 {
    logbook.entries[TrailId { level: :knotty, number: u32.max_value() - number }] =
      player.game().entry()
    logbook.entries[TrailId { level: :meeting, number: number + 1 }] = player.game().entry()
  }

  player = Player.new(:squeeze, smallest_window, logbook: logbook)
  _ = player.press("l^\x1b[5~")
  expect player.selected_row().starts_with("1 1 ") and player.rows()[9].starts_with("1 10 ")
  _ = player.press("\x1b[6~\x1b[6~")
  :logbook(row, _) = player.app.page else panic("the logbook is open")
  expect 30 <= row <= 36
  expect player.selected_row().starts_with("1 {row + 1} ")
  _ = player.press("\x1b[6~".repeat(130) + "v")
  expect player.selected_row() == "7 4294967295 13 - - 0 under way"

  // It opens with the current trail in view, however far down that is.
  player = Player.scouting(:meeting, smallest_window, 700, logbook)
  _ = player.tap("l")
  expect player.selected_row().starts_with("1 700 ")
}

test "while the logbook is open no key moves a mule, and q quits" {
  var player = Player.new(:meeting)
  before = player.press(">>")
  _ = player.press("l><^v12\t hurnp+-?")
  expect player.press("l") == before
  _ = player.press("lq")
  expect player.session.has_quit()
}

test "Enter goes to the selected trail and p comes back, but on this trail it only closes" {
  var player = Player.new(:meeting)
  first = player.press(">")
  second = player.press_slowly("n>>")
  expect player.press("l\r") == second
  expect player.press("l^\r") == first
  expect player.press("p") == second and player.press("p") == first and player.press("p") == first
}

test "the logbook opens during scouting, which goes on behind it" {
  var player = Player.new(:meeting)
  first = player.press(">")
  expect player.tap("nl").contains("under way")
  if each(true, false) {
    expect player.tap("\r") == first
  } else {
    expect player.press("").contains("under way") and player.tap("l").contains("Steps 0")
  }
}
