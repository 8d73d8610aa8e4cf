import ./helpers { ledge, sketch }

test "every level gives a trail of its kind" {
  set_time_limit(120s)
  level = each(Level.all)
  puzzle = generate(level, each(1, 2))
  trail = puzzle.start.trail
  expect trail.length == level.length and trail.stops.size == level.mail
  expect trail.ledges.map(drawn => drawn.length()) == level.ledges
  expect puzzle.start.handlers().size == 1 + level.climbers.size
  expect level.knots.0 <= puzzle.par.knots <= level.knots.1
}

test "any number gives a trail that its solution clears" (number: Int) {
  puzzle = generate(:squeeze, number)
  var canyon = copy puzzle.start
  for move in puzzle.solution { _ = canyon.play(move) }
  expect sketch(canyon) == ". . . . . . . . ." and canyon.is_clear()
}

test "a number always gives the same trail, and other numbers give others" {
  expect generate(:toeholds, 7) == generate(:toeholds, 7)
  expect generate(:toeholds, 7) != generate(:toeholds, 8)
}

test "ledges in one lane keep apart, and their ramps don't face each other" {
  expect can_share_trail(ledge(:wall, 2, 3), ledge(:drop, 2, 3))
  expect can_share_trail(ledge(:wall, 6, 6), ledge(:wall, 2, 3, :uphill_end))
  expect not can_share_trail(ledge(:wall, 6, 6), ledge(:wall, 2, 3))
  expect not can_share_trail(ledge(:wall, 4, 4), ledge(:wall, 2, 3, :uphill_end))
}
