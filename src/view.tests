// A Session runs the view with no terminal.
import random
import ./generator { Scout, generate }
import ./helpers { no_way, par_keys }
import ./level { Level }
import ./logbook { Logbook, TrailId }
import ./screen_tests/player { Player, smallest_window }

test "it says that it's scouting, and then shows the trail" {
  var player = Player.scouting(:meeting)
  expect player.screen().contains("Scouting")
  screen = player.press("")
  expect screen.contains("Level 1: First Meeting · Trail 1") and screen.contains("Par 13")
  expect screen.contains("Stop A") and screen.contains("quit")
}

test "keys are read while a trail is scouted, and none is kept for the trail that's found" {
  set_time_limit(120s)
  (keys, level, number) =
    each((">h1", Level.strings, 3), ("n", Level.strings, 4), ("-", Level.squeeze, 3))
  var player = Player.scouting(:strings, number: 3)
  _ = player.screen()
  player.tick()
  expect player.screen().contains("Scouting")
  _ = player.press(keys)
  expect player.game() == Game.new(generate(level, number))
}

test "Enter goes on to the next level only once the trail is clear" {
  var player = Player.new(:meeting)
  expect player.press("\r").contains("Level 1")
  for move in player.game().puzzle.solution { player.make(move) }
  expect player.press("\r").contains("Level 2: Tight Squeeze · Trail 2")
}

test "other trails and levels can be chosen" {
  var player = Player.new(:meeting)
  expect player.press("-n").contains("Level 1: First Meeting · Trail 2")
  screen = player.press("++-")
  expect screen.contains("Level 2") and screen.contains("Par")
}

test "= goes up a level as + does, and neither does anything at the last" {
  set_time_limit(120s)
  var player = Player.new(:sorting, number: 4)
  screen = player.press("=")
  expect screen.contains("Level 7: Knot Gulch · Trail 4\n") and screen.contains("Par 49")
  moved = player.press(">")
  expect moved.contains("Steps 1") and player.press("=") == moved and player.press("+") == moved
  expect player.press("p").contains("Level 6: Sorting Office · Trail 4\n")
}

test "after the last trail number comes the first" {
  var player = Player.new(:meeting, number: 4294967295)
  last = player.screen()
  expect player.press("n").contains("Level 1: First Meeting · Trail 0\n")
  expect player.press("p") == last
  while not player.screen().contains("Trail clear") { _ = player.press("h") }
  expect player.press("\r").contains("Level 2: Tight Squeeze · Trail 0\n")
}

test "a trail shows at once as it was left, and u still works" {
  (keys, after_undo) =
    each((">>1<\t", "Score 2"), (">>1<r", "Score 7"), ("h".repeat(13), "Score 12"))
  var player = Player.new(:meeting)
  left = player.press(keys)
  expect player.press_slowly("+>").contains("Level 2")
  expect player.tap("-") == left
  expect player.press("u").contains(after_undo)
}

test "p goes back through the trails that were left, and stops at the first" {
  var player = Player.new(:meeting)
  _ = player.press(">>n")
  expect player.shows(:meeting, 2, "Score 0")
  _ = player.press(">+")
  expect player.shows(:squeeze, 2, "Score 0")
  _ = player.tap("p")
  expect player.shows(:meeting, 2, "Steps 1")
  first = player.tap("p")
  expect player.shows(:meeting, 1, "Steps 2")
  expect player.tap("p") == first
  _ = player.tap("n")
  expect player.shows(:meeting, 2, "Steps 1")
  expect player.tap("u").contains("Steps 0")
}

test "one p takes back Enter, and the trail is still clear" {
  var player = Player.new(:meeting)
  cleared = player.press("h".repeat(13))
  _ = player.press("\r")
  expect player.shows(:squeeze, 2, "Score 0") and player.tap("p") == cleared
}

test "p passes over trails that never showed, and works during scouting" {
  var player = Player.new(:meeting)
  first = player.press(">")
  expect player.tap(each("n", "nn+", "++-")).contains("Scouting")
  if each(true, false) { expect player.press("").contains("Score 0") }
  expect player.tap("p") == first
}

test "p has nowhere to go until a trail has shown" {
  var player = Player.scouting(:meeting)
  _ = player.press("np")
  _ = player.press("p")
  expect player.shows(:meeting, 2, "Score 0")
}

test "p doesn't stop at the trail that's on the screen" {
  var player = Player.new(:meeting)
  first = player.press(">")
  _ = player.press("n")
  _ = player.tap(each("-", "+-", "+-+-"))
  expect player.shows(:meeting, 2, "Score 0") and player.tap("p") == first
}

test "n passes over the same puzzle, and p goes back to the one that was left" {
  set_time_limit(120s)
  (level, from, old_par, to, new_par) =
    each((Level.meeting, u32(27), 17, u32(29), 13), (Level.strings, u32(70), 25, u32(72), 29))
  var player = Player.new(level, number: from)
  expect player.shows(level, from, "Par {old_par}")
  for _ in 0..2 {
    _ = player.press("n")
    expect player.shows(level, to, "Par {new_par}")
    _ = player.tap("p")
    expect player.shows(level, from, "Par {old_par}")
  }
}

test "Enter passes over the same puzzle at the last level" {
  set_time_limit(120s)
  var player = Player.new(:knotty, number: 394)  // 395 has the same ledges, drawn in another order.
  while not player.game().canyon.is_clear() { _ = player.press("h") }
  _ = player.press("\r")
  expect player.shows(:knotty, 396, "Score 0")
}

test "a repeat can still be reached by its level and number, and n still passes over it" {
  var player = Player.new(:meeting, number: 27)
  _ = if each(true, false) { player.press_slowly("+n-") } else { player.press("n+-") }
  expect player.shows(:meeting, 28, "Par 17")
  _ = player.press(">")
  while player.trail() != (Level.meeting, u32(27)) { _ = player.tap("p") }
  _ = player.press("n")
  expect player.shows(:meeting, 29, "Par 13")
  _ = player.press_slowly("p+n-")
  expect player.shows(:meeting, 28, "Steps 1")
}

test "n during scouting still passes over the puzzle that was last shown" {
  var player = Player.new(:meeting, number: 1427)
  _ = player.press("nn")
  expect player.shows(:meeting, 1430, "Score 0")
}

test "the rules stay open while a repeat is passed over" {
  var player = Player.new(:meeting, number: 27)
  expect player.press("n?").contains("Rules of the trail") and player.app.tour.here.number == 29
}

// All that's below the heading, when the program is started on this trail.
fn picture_of(level: Level, number: u32) -> Text {
  var player = Player.new(level, number: number)
  player.screen().cut('\n').1 else panic("there's more than a heading")
}

test "n lands on the next number that looks any different" {
  set_time_limit(120s)
  (level, first, last) = each(
    (Level.meeting, u32(1), u32(100)),
    (Level.meeting, u32(1425), u32(1432)),  // Three in a row are the same.
    (Level.squeeze, u32(140), u32(150)),    // Two list the same ledges in different orders.
  )
  var player = Player.new(level, number: first)
  var passed_over = 0
  while player.app.tour.here.number < last {
    from = player.app.tour.here.number
    var to = from + 1
    while picture_of(level, to) == picture_of(level, from) { to += 1 }
    _ = player.press("n")
    expect player.trail() == (level, to) and player.game() == Game.new(generate(level, to))
    passed_over += to - from - 1
  }

  expect passed_over > 0
}

test "the line of keys fits the smallest window, and lists p, - and l" {
  var player = Player.new(:meeting, smallest_window)
  screen = player.tap(each("", "h".repeat(13), "n"))
  expect screen.trim().replace("  ", " ").ends_with("n new p back + - level l log ? rules q quit")
}

test "the line of keys closes up its gaps only if it has to" {
  roomy = "tab switch  h hint  u undo  r restart  n new  p back  + - level  l log  ? rules  q quit"
  (columns, line) = each((87, roomy), (86, roomy.replace("  ", " ")))
  var player = Player.new(:meeting, (columns, 24))
  expect player.screen().trim().ends_with("\n{line}")
}

// What a player could note down about a trail as they leave it.
type Note { screen: Text, game: Game }

test "whatever is done elsewhere, each trail is as it was left, hints and all" (seed: Int) {
  set_time_limit(120s)
  var rng = random.new(seed), player = Player.new(:meeting), notes = Map<(Level, u32), Note>()
  for _ in 0..60 {
    here = player.trail()
    notes[here] = Note { screen: player.screen(), game: player.game() }

    // This keeps to the two levels whose trails are quick to find.
    keys = if here.0 is :meeting { "<>>^v1\thhurnp+++" } else { "<>>^v1\thhurnp---" }
    at = rng.below(keys.size)
    screen = player.press(keys[at..at + 1])
    if player.trail() == here { continue }
    if notes.get(player.trail()) is some(note) {
      expect screen == note.screen and player.game() == note.game
    } else {
      expect player.game()
        == Game.new(generate(player.app.tour.here.level, player.app.tour.here.number))
    }
  }
}

test "the rules fit the smallest window, and keys don't move anyone behind them" {
  var player = Player.new(:meeting, smallest_window)
  screen = player.press("?")
  expect wording.rules().lines().all(line => screen.contains(line))
  expect player.press(">\x1b").contains("Steps 0")
  expect not player.screen().contains("Rules of the trail")
}

test "a key that closes the rules does nothing else" {
  var player = Player.new(:meeting)
  before = player.press(each(par_keys, ""))
  expect before.contains("Trail clear") or before.contains("Mae:")
  expect player.press("?").contains("Rules of the trail")
  expect player.press(each("\r", " ", "q", "?")) == before and not player.session.has_quit()
}

test "a window that's too small says so, and the game waits" {
  var player = Player.new(:meeting)
  _ = player.press(">")
  player.session.resize(each((79, 24), (80, 21)))
  expect player.press(">").contains("Enlarge it")
  player.session.resize((80, 22))
  expect player.screen().contains("Steps 1") and player.screen().contains("q quit")
}

test "no keys or window size upset the view" (choices: List<u8>, columns: u8, rows: u8) {
  set_time_limit(120s)
  var player = Player.new(:squeeze)
  keys = "<<<>>>^v123\t\t\rurhnp-?llxxyy"
  for choice in choices {
    at = choice % keys.size
    expect player.press(keys[at..at + 1]).contains("Mules on the Narrow Trail")
  }

  player.session.resize((columns, rows))
  expect player.screen() succeeds
}

test "a trail enters the logbook with its first move, and stays" {
  var player = Player.new(:meeting)
  _ = player.press("\t\t<9ur")
  expect player.app.logbook.entries.is_empty()
  _ = player.press(each(">u", "hu", "1r"))
  _ = player.press("n")
  expect player.app.logbook.entries.keys() == [TrailId { level: :meeting, number: 1 }]
}

test "a trail that's left during scouting isn't the last shown, and keeps its entry" {
  var player = Player.new(:meeting)
  _ = player.press(">+")
  player = player.next_day()
  before = player.app.logbook.value
  expect player.tap("-").contains("Scouting") and player.app.logbook.value == before

  // This leaves just as the scout has found the trail, which mustn't then turn up elsewhere.
  var scout = Scout.new(:meeting, 1)
  loop {
    player.tick()
    if scout.try_next() is not none { break }
  }

  expect player.screen().contains("Scouting")
  _ = player.press("n")
  expect player.game() == Game.new(generate(:meeting, 2))
  expect player.app.logbook.entries == before.entries
}

test "an entry that doesn't fit its trail is damage, and the trail starts afresh" {
  var player = Player.new(:meeting), logbook = Logbook {}
  _ = player.press(par_keys)
  logbook.entries[TrailId { level: :squeeze, number: 1 }] = player.game().entry()
  player = Player.new(:meeting, logbook: logbook)
  expect player.app.take_handover() is not :damaged
  _ = player.press("+")
  expect player.app.take_handover() is :damaged
  expect player.game() == Game.new(generate(:squeeze, 1))
}

// What a player could note down of a trail: the points of each clear, and the hints taken.
type Tally { clears: List<Int> = [], unaided: List<Int> = [], hints: Int = 0 }

fn Tally.watch(edit self, key: Char, before: Game, after: Game) {
  if key == 'u' or after.moves.size <= before.moves.size { return }
  if key == 'h' { @hints += 1 }
  if not after.canyon.is_clear() { return }
  @clears.push(after.score.points())
  if @hints == 0 { @unaided.push(after.score.points()) }
}

test "new runs change no trail, and the bests are the lowest clears that were seen" (seed: Int) {
  set_time_limit(120s)
  var rng = random.new(seed), player = Player.new(:meeting)
  var tallies = Map<Level, Tally>(), left = Map<Level, Game>()
  for _ in 0..16 {
    level = player.app.tour.here.level
    edit tally = tallies.get_or_insert(level, Tally {})
    keys: Text = match rng.below(8) {
      0..=2 => "r" + "><".repeat(rng.below(4)) + par_keys
      3 => "h".repeat(rng.below(16))
      else => ["u", "r", ">\t", "u><<"][rng.below(4)]
    }

    for key in keys.chars {
      before = player.game()
      _ = player.press("{key}")
      tally.watch(key, before, player.game())
    }

    left[level] = player.game()
    if rng.chance(0.5) { player = player.next_day() }
    if rng.chance(0.3) {
      _ = player.press(if level is :meeting { "+" } else { "-" })
    }

    (game, was) = (player.game(), left.get(player.app.tour.here.level) else continue)
    expect (game.moves, game.canyon, game.score) == (was.moves, was.canyon, was.score)
    expect game.entry().before_restart == was.entry().before_restart
    seen = tallies[player.app.tour.here.level]
    expect game.hints == seen.hints
    expect game.bests.overall?.points() == seen.clears.min()
    expect game.bests.unaided?.points() == seen.unaided.min()
  }
}

test "an empty logbook says so, and Esc, l or Enter closes it" {
  var player = Player.new(:meeting)
  before = player.screen()
  expect player.press("l").contains("No trails yet.")
  expect player.press(each("\x1b", "l", "\r")) == before
}

test "the logbook has a row for each trail, with its bests, hints and progress" {
  var player = Player.new(:meeting)
  expect player.press(">>l").contains("0 trails cleared · 0 stars unaided")
  expect player.rows() == ["1 1 13 - - 0 under way"]
  _ = player.press("lrl")
  expect player.rows() == ["1 1 13 - - 0"]
  expect player.press("l{"><".repeat(4)}{par_keys}l").contains("1 trail cleared · 1 star unaided")
  expect player.rows() == ["1 1 13 21 ★☆☆ 21 ★☆☆ 0"]
  _ = player.press("lr{"h".repeat(13)}un")
  expect player.press("{"h".repeat(13)}l").contains("2 trails cleared · 1 star unaided")
  expect player.rows() == ["1 1 13 13 ★★★ 21 ★☆☆ 13 under way", "1 2 13 13 ★★★ - 13"]
  expect player.selected_row() == "1 2 13 13 ★★★ - 13"
}

test "while the logbook is open no key moves a mule, and q quits" {
  var player = Player.new(:meeting)
  before = player.press(">>")
  _ = player.press("l><^v12\t hurnp+-?")
  expect player.press("l") == before
  _ = player.press("lq")
  expect player.session.has_quit()
}

test "Enter goes to the selected trail and p comes back, but on this trail it only closes" {
  var player = Player.new(:meeting)
  first = player.press(">")
  second = player.press_slowly("n>>")
  expect player.press("l\r") == second
  expect player.press("l^\r") == first
  expect player.press("p") == second and player.press("p") == first and player.press("p") == first
}

test "the logbook opens during scouting, which goes on behind it" {
  var player = Player.new(:meeting)
  first = player.press(">")
  expect player.tap("nl").contains("under way")
  if each(true, false) {
    expect player.tap("\r") == first
  } else {
    expect player.press("").contains("under way") and player.tap("l").contains("Steps 0")
  }
}

test "a repeat that's chosen from the logbook isn't passed over" {
  var player = Player.new(:meeting, number: 28)
  _ = player.press(">")
  player = Player.new(:meeting, number: 27, logbook: player.app.logbook.value)
  _ = player.press("nl\r")
  expect player.shows(:meeting, 28, "Steps 1")
}

test "a long logbook is in order, scrolls, and stops at its ends" {
  set_time_limit(120s)
  var player = Player.new(:meeting), logbook = Logbook {}
  _ = player.press(">")
  for number in reverse u32(0)..1000 {
    logbook.entries[TrailId { level: :knotty, number: u32.max_value() - number }] =
      player.game().entry()
    logbook.entries[TrailId { level: :meeting, number: number + 1 }] = player.game().entry()
  }

  player = Player.new(:squeeze, smallest_window, logbook: logbook)
  _ = player.press("l^\x1b[5~")
  expect player.selected_row().starts_with("1 1 ") and player.rows()[9].starts_with("1 10 ")
  _ = player.press("\x1b[6~\x1b[6~")
  :logbook(row, _) = player.app.page else panic("the logbook is open")
  expect 30 <= row <= 36
  expect player.selected_row().starts_with("1 {row + 1} ")
  _ = player.press("\x1b[6~".repeat(130) + "v")
  expect player.selected_row() == "7 4294967295 13 - - 0 under way"

  // It opens with the current trail in view, however far down that is.
  player = Player.scouting(:meeting, smallest_window, 700, logbook)
  _ = player.tap("l")
  expect player.selected_row().starts_with("1 700 ")
}

// Every line but the river's, which makes way for a notice.
fn lines_that_matter(screen: Str) -> List<Text> {
  screen.lines()
    .filter(line => not line.is_blank() and not line.starts_with("~≈"))
    .map(line => "{line}")
}

test "a notice is on every screen of the smallest window, and hides nothing" {
  var player = Player.new(:meeting, smallest_window)
  _ = player.press(">")
  plain = player.tap(each("", "9", "?", "l", "lx", "n", "h".repeat(12), "h".repeat(12) + "lx"))
  trouble = each(Trouble.all)
  player.trouble = trouble
  expect lines_that_matter(player.screen()) == lines_that_matter(plain) + ["{trouble.notice}"]
  player.session.resize((60, 10))
  expect player.screen().contains("Enlarge it") and player.screen().contains(trouble.notice)
}

test "a notice leaves room for a list of choices that takes two rows" {
  set_time_limit(120s)
  var player = Player.new(:sorting, smallest_window, number: 8)
  plain = player.press(">")
  expect choices(player.game()).sum(run => run.text.char_count()) > min_columns
  player.trouble = :unwritable
  expect lines_that_matter(player.screen())
    == lines_that_matter(plain) + ["{Trouble.unwritable.notice}"]
}

const logbook_keys = "↑ ↓ pgup pgdn select enter go there x strike off esc l close q quit"

test "x and y strike off the selected trail, and p still goes back through it" {
  var player = Player.new(:meeting, smallest_window)
  _ = player.press_slowly(">n>>n>>>l")
  rows = player.rows()
  expect rows.map(row => row[..4]) == ["1 1 ", "1 2 ", "1 3 "]
  expect player.last_line() == logbook_keys
  expect not player.press("^x").contains("quit")
  expect player.last_line() == "Strike off level 1, trail 2? y yes, any other key no"
  _ = player.press("y")
  expect player.rows() == [rows[0], rows[2]] and player.selected_row() == rows[2]
  expect player.last_line() == logbook_keys
  _ = player.press("\x1b")
  expect player.shows(:meeting, 3, "Steps 3")
  _ = player.tap("p")
  expect player.shows(:meeting, 2, "Steps 0") and player.game() == Game.new(generate(:meeting, 2))
  _ = player.tap("p")
  expect player.shows(:meeting, 1, "Steps 1")
}

test "the row after a struck-off trail's is selected, or else the last" {
  (keys, selected) = each(("^^xy", 1), ("xy", 1), ("^^xyxy", 2), ("xyxy", 0))
  var player = Player.new(:meeting)
  _ = player.press_slowly(">n>n>l")
  rows = player.rows()
  _ = player.press(keys)
  expect player.selected_row() == rows[selected]
}

test "any key but y only takes the question away" {
  var player = Player.new(:meeting)
  before = player.press_slowly(each(">>l", ">n>n>l^"))
  (alt_y, ctrl_y, pasted_y) = ("\x1by", "\x19", "\x1b[200~y\x1b[201~")
  for key in ["q", "\x1b", "\r", "x", "l", "n", "^", "v", "\t", "Y", alt_y, ctrl_y, pasted_y] {
    expect player.press("x").contains("Strike off level 1")
    expect player.press(key) == before and not player.session.has_quit()
    expect player.press("y") == before
  }
}

test "x and y do nothing outside the logbook" {
  var player = Player.new(:meeting)
  before = player.press(">>l\x1b")
  expect before.contains("Steps 2") and player.press("x") == before and player.press("y") == before
  expect player.press("xly").contains("under way")
}

test "the mouse doesn't answer the question, or move the selection away from it" {
  // These are a click on the first row, and the wheel.
  mouse = each("\x1b[<0;3;4M\x1b[<0;3;4m", "\x1b[<64;3;4M")
  var player = Player.new(:meeting)
  asked = player.press_slowly(">n>n>lx")
  rows = player.rows()
  expect player.tap(mouse) == asked and player.selected_row() == rows[2]
  _ = player.press("y")
  expect player.rows() == rows[..2] and player.selected_row() == rows[1]
  _ = player.tap(mouse)
  expect player.selected_row() == rows[0]
}

test "a question that a small window hides can't be answered" {
  var player = Player.new(:meeting)
  asked = player.press(">lx")
  player.session.resize((79, 24))
  expect player.press("y").contains("Enlarge it")
  player.session.resize((80, 24))
  expect player.screen() == asked
}

test "striking off the current trail clears its dead end and its selection" {
  var player = Player.stranded()
  expect player.shows(:squeeze, 5, "Score 29") and player.screen().contains("Rosa:")
  expect player.screen().contains(no_way)
  screen = player.press("lxyl")
  expect player.shows(:squeeze, 5, "Score 0") and screen.contains("Mae:")
  expect not screen.contains(no_way) and player.game() == Game.new(generate(:squeeze, 5))
}

test "a cleared trail stays, and the heading doesn't change when another goes" {
  heading = "1 trail cleared · 2 stars unaided"
  var player = Player.new(:meeting, smallest_window)
  before = player.press_slowly("><{par_keys}rn>l^")
  expect before.contains(heading) and player.rows().size == 2
  expect player.press("x").contains(heading)
  expect player.last_line() == "A cleared trail stays in the logbook."
  expect player.press("y") == before
  for key in "vxy".chars { expect player.press("{key}").contains(heading) }
  expect player.rows() == ["1 1 13 15 ★★☆ 15 ★★☆ 0"] and player.rows() == [player.selected_row()]
}

test "the key after x on a cleared trail works as usual" {
  key = each("v", "\r", "\x1b", "l", "ll", "x", "q")
  var told = Player.new(:meeting), other = Player.new(:meeting)
  _ = told.press_slowly("{par_keys}n>l^x")
  _ = other.press_slowly("{par_keys}n>l^")
  expect told.press(key) == other.press(key) and told.selected_row() == other.selected_row()
  expect told.session.has_quit() == (key == "q")
}

test "the question outlasts the scouting behind it, and still means the trail that it names" {
  var player = Player.new(:meeting, number: 28)
  _ = player.press_slowly(">n>>")
  player = Player.new(:meeting, number: 27, logbook: player.app.logbook.value)
  expect player.tap("nlx").contains("trail 28?") and player.app.tour.here.number == 28
  expect player.press("").contains("trail 28?") and player.app.tour.here.number == 29
  _ = player.press("y")
  expect player.rows() == ["1 29 13 - - 0 under way"]
  expect player.press("l").contains("Steps 2")
}

test "the longest question fits, and a trail that's struck off as it's scouted starts afresh" {
  var player = Player.new(:meeting, number: u32.max_value())
  start = player.game()
  _ = player.press(">")
  logbook = player.app.logbook.value
  player = Player.scouting(:meeting, smallest_window, u32.max_value(), logbook)
  _ = player.tap("lx")
  expect player.last_line() == "Strike off level 1, trail 4294967295? y yes, any other key no"
  expect player.tap("yl").contains("Scouting")
  expect player.press("l").contains("No trails yet.") and player.game() == start
}

test "striking off a trail doesn't make a clear after a hint unaided" {
  var player = Player.new(:meeting)
  expect player.press_slowly(each("hhlxy", "hhnlxy")).contains("No trails yet.")
  _ = player.press("lp")
  if each(true, false) { player = player.next_day() }
  expect player.press("l").contains("No trails yet.")
  expect player.press("l{par_keys}").contains("Trail clear with 2 hints.")
  expect player.press("l").contains("1 trail cleared · 0 stars unaided")
  expect player.rows() == ["1 1 13 13 ★★★ - 2"]
}
