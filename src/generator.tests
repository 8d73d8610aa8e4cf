import ./helpers { ledge, sketch }

test "every level gives a trail of its kind" {
  set_time_limit(120s)
  level = each(Level.all)
  puzzle = generate(level, each(1, 2))
  trail = puzzle.start.trail
  expect trail.length == level.length and trail.stops.size == level.mail
  expect trail.ledges.map(drawn => drawn.length()) == level.ledges
  expect puzzle.start.handlers().size == 1 + level.climbers.size
  expect level.knots.0 <= puzzle.par.knots <= level.knots.1
}

test "any number gives a trail that its solution clears" (number: Int) {
  puzzle = generate(:squeeze, number)
  var canyon = copy puzzle.start
  for move in puzzle.solution { _ = canyon.play(move) }
  expect sketch(canyon) == ". . . . . . . . ." and canyon.is_clear()
}

test "a number always gives the same trail, and other numbers give others" {
  expect generate(:toeholds, 7) == generate(:toeholds, 7)
  expect generate(:toeholds, 7) != generate(:toeholds, 8)
}

fn summary(puzzle: Puzzle) -> Text {
  trail = puzzle.start.trail
  ledges = trail.ledges.map(drawn => "{drawn.lane.name} {drawn.first} {drawn.ramps.name}")
  "{sketch(puzzle.start)}; {ledges.join(", ")}; {trail.stops}; {puzzle.par.points()}"
}

// Players pass trail numbers on. Even a change to the solver can change what a number gives.
test "a number gives the trail that it gave in earlier versions" {
  set_time_limit(120s)
  expect Level.all.map(level => summary(generate(level, 4))) == [
    "a-M . . . . H-x-x; wall 2 uphill_end; [7]; 17",
    "a-M . . . . . H-x; wall 6 both_ends, wall 2 uphill_end; [6]; 23",
    "b-a-M . . . . H-x-x; wall 2 both_ends; [6, 8]; 29",
    "b-a-M . . . . . H-x; wall 5 downhill_end, drop 5 both_ends, drop 2 uphill_end; [4, 6]; 33",
    "b-a-M . . . H-x H-x; drop 4 uphill_end, wall 4 both_ends; [5, 7]; 39",
    "c-b-a-M . . . . H-x; wall 4 uphill_end, drop 6 downhill_end; [4, 6, 8]; 49",
    "b-a-M . . . . H-x; drop 3 uphill_end, drop 6 downhill_end, wall 3 uphill_end; [5, 7]; 49",
  ]
}

test "ledges in one lane keep apart, and their ramps don't face each other" {
  expect can_share_trail(ledge(:wall, 2, 3), ledge(:drop, 2, 3))
  expect can_share_trail(ledge(:wall, 6, 6), ledge(:wall, 2, 3, :uphill_end))
  expect not can_share_trail(ledge(:wall, 6, 6), ledge(:wall, 2, 3))
  expect not can_share_trail(ledge(:wall, 4, 4), ledge(:wall, 2, 3, :uphill_end))
}
