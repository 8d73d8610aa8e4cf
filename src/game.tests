import ./generator { generate }
import ./helpers { command_for, sample, sketch }
import ./solver

fn game_of(start: Canyon) -> Game {
  :solved(moves) = solver.solve(start, 100_000) else panic("the sample has a solution")
  Game.new(Puzzle.checked(start, moves) else panic("the solution clears the sample"))
}

fn Game.press(edit self, keys: Str) {
  for key in keys.chars {
    match key {
      ' ' => @select_next()
      'u' => @undo()
      else => @command(command_for(key))
    }
  }
}

test "steps and ties are counted, and refusals and untying aren't" {
  var game = game_of(sample([0], [2]))
  game.press("<>>1><<v")
  expect game.score == Score { steps: 4, knots: 1 } and game.score.points() == 9
  expect game.notice == :refused(:no_ramp)
}

test "the selection goes round the handlers, and leaves one who has gone home" {
  var game = game_of(sample([0], [2]))
  game.press("  >>^> <<<<<<<")
  expect game.notice == :went_home(2) and game.selected == carrier
  game.press(" >>")
  expect game.notice == :delivered(0)
  game.press(">> ")
  expect game.canyon.is_clear() and game.score == game.puzzle.par
}

test "undo brings back a string that went home, and selects its handler" {
  var game = game_of(sample([0], [2]))
  game.press("u>>^> <<<<<<<u")
  expect sketch(game.canyon) == ". H-x-x . . . . . ." and game.selected == 2
  expect game.score.steps == 10
}

test "restarting clears the score" {
  var game = game_of(sample([0], [2]))
  game.press(">1< <")
  game.restart()
  expect game == game_of(sample([0], [2]))
}

fn loose_count(canyon: Canyon) -> Int {
  canyon.walkers.count(walker => canyon.walkers[walker.head].role != :handler)
}

test "the score is what an onlooker would count, and undo takes back one move" (choices: List<u8>) {
  keys = "<<<>>>^v12 "
  var game = Game.new(generate(:squeeze, each(1..4))), seen = Score {}
  for choice in choices {
    before = copy game
    at = choice % keys.size
    game.press(keys[at..at + 1])
    was = before.canyon.walkers
    if any id in 0..was.size { was[id].spot != game.canyon.walkers[id].spot } { seen.steps += 1 }
    if loose_count(game.canyon) < loose_count(before.canyon) { seen.knots += 1 }
    expect game.score == seen

    if game.canyon != before.canyon {
      var undone = copy game
      undone.undo()
      expect undone.canyon == before.canyon and undone.score == before.score
    }
  }
}
