import random
import /test/plain_search { stances }
import ./canyon { Canyon }
import ./generator { generate }
import ./helpers { command_for, ledge, puzzle_of, sample, sketch }
import ./history { Progress }
import ./level { Level }
import ./score { Score }
import ./trail { Trail }
import ./walker { Lineup, carrier }
import ./wording

fn game_of(start: Canyon) -> Game { Game.new(puzzle_of(start)) }

fn Game.press(edit self, keys: Str) {
  for key in keys.chars {
    match key {
      ' ' => @select_next()
      'u' => @undo()
      else => @command(command_for(key))
    }
  }
}

test "steps and ties are counted, and refusals and untying aren't" {
  var game = game_of(sample([0], [2]))
  game.press("<>>1><<v")
  expect game.attempt.score == Score { steps: 4, knots: 1 } and game.attempt.score.points() == 9
  expect game.attempt.notice() == :refused(:no_ramp)
}

test "the selection goes round the handlers, and leaves one who has gone home" {
  var game = game_of(sample([0], [2]))
  game.press("  >>^> <<<<<<<")
  expect game.attempt.notice() == :went_home(2) and game.attempt.selected == carrier
  game.press(" >>")
  expect game.attempt.notice() == :delivered(0)
  game.press(">> ")
  expect game.is_clear() and game.attempt.score == game.attempt.puzzle.par
}

test "undo brings back a string that went home, and selects its handler" {
  var game = game_of(sample([0], [2]))
  game.press("u>>^> <<<<<<<u")
  expect sketch(game.attempt.canyon) == ". H-x-x . . . . . ." and game.attempt.selected == 2
  expect game.attempt.score.steps == 10
}

test "restarting clears the score" {
  var game = game_of(sample([0], [2]))
  game.press(">1< <")
  game.restart()
  expect Game { ..game, before_restart: none } == game_of(sample([0], [2]))
}

fn loose_count(canyon: Canyon) -> Int {
  canyon.walkers.count(walker => canyon.walkers[walker.head].role != :handler)
}

test "the score is what an onlooker would count, and undo takes back one move" (choices: List<u8>) {
  keys = "<<<>>>^v12 "
  var game = Game.new(generate(:squeeze, each(1..4))), seen = Score {}
  for choice in choices {
    before = copy game.attempt
    at = choice % keys.size
    game.press(keys[at..at + 1])
    was = before.canyon.walkers
    if any id in 0..was.size { was[id].spot != game.attempt.canyon.walkers[id].spot } {
      seen.steps += 1
    }

    if loose_count(game.attempt.canyon) < loose_count(before.canyon) { seen.knots += 1 }
    expect game.attempt.score == seen

    if game.attempt.canyon != before.canyon {
      var undone = copy game
      undone.undo()
      expect undone.attempt.canyon == before.canyon and undone.attempt.score == before.score
    }
  }
}

// Every position on the way to this one, with the score that an onlooker had counted by then.
type Onlooker { seen: List<Progress> }

fn Onlooker.latest(self) -> Progress { @seen[@seen.size - 1] }

fn Onlooker.watch(edit self, canyon: Canyon) {
  before = @latest()
  if canyon == before.canyon { return }
  var score = before.score
  if canyon.walkers.map(walker => walker.spot) != before.canyon.walkers.map(walker => walker.spot) {
    score.steps += 1
  }

  if loose_count(canyon) < loose_count(before.canyon) { score.knots += 1 }
  @seen.push(Progress { canyon, score })
}

test "on every level, a game agrees with an onlooker through hints, undos and restarts" {
  set_time_limit(120s)
  level = each(Level.all)
  var rng = random.new(level.number()), game = Game.new(generate(level, 1)), times_cleared = 0
  var onlooker = Onlooker { seen: [Progress { canyon: game.attempt.canyon, score: Score {} }] }
  for _ in 0..400 {
    // Wander off and undo the way back, so that the hints still lead through the whole solution.
    on_course = onlooker.seen.size
    for _ in 0..rng.below(12) {
      keys = "<<<>>>^v123 "
      at = rng.below(keys.size + 1)
      if at == keys.size { game.hint(max_positions: 200) } else { game.press(keys[at..at + 1]) }
      onlooker.watch(game.attempt.canyon)
      expect_agreement(game, onlooker)
    }

    while onlooker.seen.size > on_course {
      game.undo()
      _ = onlooker.seen.pop()
      expect_agreement(game, onlooker)
    }

    if game.is_clear() {
      expect game.attempt.score == game.attempt.puzzle.par
      times_cleared += 1
      game.restart()
      onlooker.seen.truncate(1)
    } else {
      game.hint()
      onlooker.watch(game.attempt.canyon)
    }

    expect_agreement(game, onlooker)
  }

  expect times_cleared >= 3
}

fn expect_agreement(game: Game, onlooker: Onlooker) {
  seen = onlooker.latest()
  expect game.attempt.canyon == seen.canyon and game.attempt.score == seen.score
  expect game.attempt.moves.size == onlooker.seen.size - 1
  expect game.attempt.canyon.has_handler(game.attempt.selected) or game.is_clear()
}

test "hints finish the trail from wherever the player has got to" {
  (keys, points) = each(("", 15), ("1", 20), (">>> <", 15), ("><", 17))
  var game = game_of(sample([0], [2]))
  game.press(keys)
  made = game.attempt.moves.size
  for _ in 0..50 { game.hint() }
  expect game.is_clear() and game.attempt.score.points() == points
  expect game.hints == game.attempt.moves.size - made
}

test "a hint still counts after it's undone" {
  var game = game_of(sample([0], [2]))
  game.hint()
  game.undo()
  expect game.hints == 1 and game.attempt.score == Score {}
}

// The mail is in the wrong order, and the climber who could help to sort it is a step from home.
fn almost_lost() -> Game {
  trail = Trail { length: 10, ledges: [ledge(:wall, 3, 5, :uphill_end)], stops: [6, 8] }
  var game = game_of(Canyon.new(trail, Lineup { mail: [0, 1], climbers: [0] }))
  game.press("^>> <<<<<<<<")
  game
}

test "a hint says when there's no way through" {
  var game = almost_lost()
  game.press("<")
  game.hint()
  expect game.attempt.notice() == :stuck
}

test "a search that gives up announces nothing, and what a hint then finds stays" {
  var game = almost_lost()
  game.command(:walk(:uphill), max_positions: 1)
  expect game.attempt.notice() == :went_home(3)
  game.hint()
  expect game.attempt.notice() == :stuck and game.hints == 0
  for key in "< 1uu".chars {
    game.press("{key}")
    expect game.attempt.notice() == :stuck
  }

  game.undo()
  expect game.attempt.notice() is none
}

fn Game.says_no_way(self) -> Bool { wording.status(self).starts_with("There's no way through") }

test "the player is told of a dead end just when there is one, in every position" {
  set_time_limit(120s)
  (refuge, lineup) = each(
    (ledge(:wall, 2, 3, :uphill_end), Lineup { mail: [], climbers: [1] }),
    (ledge(:wall, 2, 3, :downhill_end), Lineup { mail: [], climbers: [1] }),
    (ledge(:wall, 1, 2, :downhill_end), Lineup { mail: [0, 1], climbers: [0] }),
  )
  start = Canyon.new(Trail { length: 6, ledges: [refuge], stops: [3, 5] }, lineup)
  lost = plain_search.survey(start).filter(position => position.points_left is none)
  dead_ends = Set.of(lost.map(position => stances(position.canyon)))
  expect dead_ends.size > 0

  var games = Deque<Game>(), seen = Set.of([stances(start)])
  games.push_back(game_of(start))
  while games.pop_front() is some(game) {
    for choice in plain_search.choices(game.attempt.canyon) {
      var next = copy game
      while next.attempt.selected != choice.move.handler { next.select_next() }
      expect next.says_no_way() == game.says_no_way()
      next.command(choice.move.command)
      expect next.says_no_way() == dead_ends.has(stances(choice.next))
      if seen.has(stances(choice.next)) { continue }

      expect next.resumed().says_no_way() == next.says_no_way()
      seen.add(stances(choice.next))
      games.push_back(next)
      next.undo()
      expect next.says_no_way() == game.says_no_way()
    }
  }
}

test "a hint that gives up changes nothing" {
  var game = game_of(sample([1, 0], [2]))
  game.press("21")
  game.hint(max_positions: 10)
  expect game.attempt.notice() == :too_tangled and game.attempt.moves.size == 2 and game.hints == 0
}

fn Game.resumed(self) -> Game {
  Game.resume(@attempt.puzzle, @entry()) else panic("its own entry fits")
}

test "a resumed game is as it was left, and stays so through every undo" (seed: Int) {
  set_time_limit(120s)
  var rng = random.new(seed), game = each(Game.new(generate(:meeting, 1)), almost_lost())
  for _ in 0..rng.below(60) {
    match rng.below(20) {
      0 => game.restart()
      1..=9 => game.hint()
      else => game.press("{rng.choice("<<<>>^v1 u".char_list()) else panic("there are keys")}")
    }
  }

  var resumed = game.resumed()
  for _ in 0..=game.attempt.moves.size + 2 {
    expect resumed.entry() == game.entry()
    expect resumed.attempt.canyon == game.attempt.canyon
      and resumed.attempt.score == game.attempt.score
    resumed.undo()
    game.undo()
  }
}

test "a dead end that a restart put aside is resumed with it" {
  var game = almost_lost()
  game.press("<<")
  game.restart()
  game.select_next()
  var resumed = game.resumed()
  expect resumed.attempt.notice() is none and resumed.attempt.selected == 3
  resumed.undo()
  expect resumed.attempt.notice() == :stuck
}

test "an entry that calls a position a dead end isn't believed" {
  game = almost_lost()
  var entry = game.entry()
  entry.attempt.lost_after = each(0, game.attempt.moves.size, 999)
  expect Game.resume(game.attempt.puzzle, entry)?.entry() == game.entry()
}

test "an entry with a refused move or another par isn't resumed" {
  game = almost_lost()
  var entry = game.entry()
  if each(true, false) {
    entry.attempt.moves.push(Move { handler: 77, command: :walk(:uphill) })
  } else {
    entry.par.steps += 1
  }

  expect Game.resume(game.attempt.puzzle, entry) is none
}
