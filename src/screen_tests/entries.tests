// What goes into the logbook, and what a later run gets back from it.
import random
import /src/game { Game }
import /src/generator { Scout, generate }
import /src/helpers { par_keys }
import /src/level { Level }
import /src/logbook { Logbook, TrailId }
import ./player { Player }

test "a trail enters the logbook with its first move, and stays" {
  var player = Player.new(:meeting)
  _ = player.press("\t\t<9ur")
  expect player.app.logbook.entries.is_empty()
  _ = player.press(each(">u", "hu", "1r"))
  _ = player.press("n")
  expect player.app.logbook.entries.keys() == [TrailId { level: :meeting, number: 1 }]
}

test "a trail that's left during scouting isn't the last shown, and keeps its entry" {
  var player = Player.new(:meeting)
  _ = player.press(">+")
  player = player.next_day()
  before = player.app.logbook.value
  expect player.tap("-").contains("Scouting") and player.app.logbook.value == before

  // This leaves just as the scout has found the trail, which mustn't then turn up elsewhere.
  var scout = Scout.new(:meeting, 1)
  loop {
    player.tick()
    if scout.try_next() is not none { break }
  }

  expect player.screen().contains("Scouting")
  _ = player.press("n")
  expect player.game() == Game.new(generate(:meeting, 2))
  expect player.app.logbook.entries == before.entries
}

test "an entry that doesn't fit its trail is damage, and the trail starts afresh" {
  var player = Player.new(:meeting), logbook = Logbook {}
  _ = player.press(par_keys)
  logbook.entries[TrailId { level: :squeeze, number: 1 }] = player.game().entry()
  player = Player.new(:meeting, logbook: logbook)
  expect player.app.take_handover() is not :damaged
  _ = player.press("+")
  expect player.app.take_handover() is :damaged
  expect player.game() == Game.new(generate(:squeeze, 1))
}

// What a player could note down of a trail: the points of each clear, and the hints taken.
type Tally { clears: List<Int> = [], unaided: List<Int> = [], hints: Int = 0 }

fn Tally.watch(edit self, key: Char, before: Game, after: Game) {
  if key == 'u' or after.attempt.moves.size <= before.attempt.moves.size { return }
  if key == 'h' { @hints += 1 }
  if not after.is_clear() { return }
  @clears.push(after.attempt.score.points())
  if @hints == 0 { @unaided.push(after.attempt.score.points()) }
}

test "new runs change no trail, and the bests are the lowest clears that were seen" (seed: Int) {
  set_time_limit(120s)
  var rng = random.new(seed), player = Player.new(:meeting)
  var tallies = Map<Level, Tally>(), left = Map<Level, Game>()
  for _ in 0..16 {
    level = player.app.tour.here.level
    edit tally = tallies.get_or_insert(level, Tally {})
    keys: Text = match rng.below(8) {
      0..=2 => "r" + "><".repeat(rng.below(4)) + par_keys
      3 => "h".repeat(rng.below(16))
      else => ["u", "r", ">\t", "u><<"][rng.below(4)]
    }

    for key in keys.chars {
      before = player.game()
      _ = player.press("{key}")
      tally.watch(key, before, player.game())
    }

    left[level] = player.game()
    if rng.chance(0.5) { player = player.next_day() }
    if rng.chance(0.3) {
      _ = player.press(if level is :meeting { "+" } else { "-" })
    }

    (game, was) = (player.game(), left.get(player.app.tour.here.level) else continue)
    expect (game.attempt.moves, game.attempt.canyon, game.attempt.score)
      == (was.attempt.moves, was.attempt.canyon, was.attempt.score)
    expect game.entry().before_restart == was.entry().before_restart
    seen = tallies[player.app.tour.here.level]
    expect game.hints == seen.hints
    expect game.bests.overall?.points() == seen.clears.min()
    expect game.bests.unaided?.points() == seen.unaided.min()
  }
}
