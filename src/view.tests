// The layout: the line of keys, the rules, notices and the window's size. The tests of what each
// key does are in screen_tests/.
import ./helpers { par_keys }
import ./screen_tests/player { Player, smallest_window }

test "the line of keys fits the smallest window, and lists p, - and l" {
  var player = Player.new(:meeting, smallest_window)
  screen = player.tap(each("", "h".repeat(13), "n"))
  expect screen.trim().replace("  ", " ").ends_with("n new p back + - level l log ? rules q quit")
}

test "the line of keys closes up its gaps only if it has to" {
  roomy = "tab switch  h hint  u undo  r restart  n new  p back  + - level  l log  ? rules  q quit"
  (columns, line) = each((87, roomy), (86, roomy.replace("  ", " ")))
  var player = Player.new(:meeting, (columns, 24))
  expect player.screen().trim().ends_with("\n{line}")
}

test "the rules fit the smallest window, and keys don't move anyone behind them" {
  var player = Player.new(:meeting, smallest_window)
  screen = player.press("?")
  expect wording.rules().lines().all(line => screen.contains(line))
  expect player.press(">\x1b").contains("Steps 0")
  expect not player.screen().contains("Rules of the trail")
}

test "a key that closes the rules does nothing else" {
  var player = Player.new(:meeting)
  before = player.press(each(par_keys, ""))
  expect before.contains("Trail clear") or before.contains("Mae:")
  expect player.press("?").contains("Rules of the trail")
  expect player.press(each("\r", " ", "q", "?")) == before and not player.session.has_quit()
}

// Every line but the river's, which makes way for a notice.
fn lines_that_matter(screen: Str) -> List<Text> {
  screen.lines()
    .filter(line => not line.is_blank() and not line.starts_with("~≈"))
    .map(line => "{line}")
}

test "a notice is on every screen of the smallest window, and hides nothing" {
  var player = Player.new(:meeting, smallest_window)
  _ = player.press(">")
  plain = player.tap(each("", "9", "?", "l", "lx", "n", "h".repeat(12), "h".repeat(12) + "lx"))
  trouble = each(Trouble.all)
  player.trouble = trouble
  expect lines_that_matter(player.screen()) == lines_that_matter(plain) + ["{trouble.notice}"]
  player.session.resize((60, 10))
  expect player.screen().contains("Enlarge it") and player.screen().contains(trouble.notice)
}

test "a notice leaves room for a list of choices that takes two rows" {
  set_time_limit(120s)
  var player = Player.new(:sorting, smallest_window, number: 8)
  plain = player.press(">")
  expect choices(player.game().attempt).sum(run => run.text.char_count()) > min_columns
  player.trouble = :unwritable
  expect lines_that_matter(player.screen())
    == lines_that_matter(plain) + ["{Trouble.unwritable.notice}"]
}

test "a window that's too small says so, and the game waits" {
  var player = Player.new(:meeting)
  _ = player.press(">")
  player.session.resize(each((79, 24), (80, 21)))
  expect player.press(">").contains("Enlarge it")
  player.session.resize((80, 22))
  expect player.screen().contains("Steps 1") and player.screen().contains("q quit")
}

test "no keys or window size upset the view" (choices: List<u8>, columns: u8, rows: u8) {
  set_time_limit(120s)
  var player = Player.new(:squeeze)
  keys = "<<<>>>^v123\t\t\rurhnp-?llxxyy"
  for choice in choices {
    at = choice % keys.size
    expect player.press(keys[at..at + 1]).contains("Mules on the Narrow Trail")
  }

  player.session.resize((columns, rows))
  expect player.screen() succeeds
}
