import /test/plain_search { Position, choices, fewest_points, survey }
import ./helpers { command_for, drive, ledge, sample }
import ./trail { Column, Ledge, Ramps, Trail }
import ./walker { Lineup }

// Plays the solver's solution, and returns none if it says that there isn't one.
fn solved_score(start: Canyon) -> Score? {
  outcome = solve(start, 1_000_000)
  if outcome is :gave_up { panic("the search gave up") }
  :solved(moves) = outcome else return none
  var canyon = copy start, score = Score {}
  for move in moves { score = score.after(canyon.play(move)) }
  if not canyon.is_clear() { panic("the solution doesn't clear the trail") }
  score
}

test "a string that fits the ledge needs no knots" {
  expect solved_score(sample([0], [2])) == Score { steps: 15, knots: 0 }
}

test "strings that are both too long for the ledge get by with one knot" {
  expect solved_score(sample([1, 0], [2]))?.knots == 1
}

test "with no ledge there's no solution" {
  trail = Trail { length: 6, ledges: [], stops: [4] }
  expect solve(Canyon.new(trail, Lineup { mail: [0], climbers: [1] }), 10_000) is :impossible
}

test "the search gives up at its limit" { expect solve(sample([1, 0], [2]), 50) is :gave_up }

test "it finds the same best score as a plain search" {
  first = Column(each(2, 3))
  trail = Trail {
    length: 7,
    ledges: [ledge(:wall, first, first + 1, each(Ramps.all)), ledge(:drop, 3, 3, :downhill_end)],
    stops: [3, 5],
  }

  lineup = each(
    Lineup { mail: [0], climbers: [1] },
    Lineup { mail: [0, 1], climbers: [0] },
    Lineup { mail: [], climbers: [2] },
  )
  start = Canyon.new(trail, lineup)
  expect solved_score(start).map(score => score.points()) == fewest_points(start)
}

test "the estimate never drops by more than a move costs" (choices: List<u8>) {
  trail = Trail { length: 10, ledges: [ledge(:wall, 4, 5)], stops: [2, 4, 6] }
  var canyon = Canyon.new(trail, Lineup { mail: each([1, 2, 0], [2, 0, 1]), climbers: [2] })
  drive(edit canyon, carrier, each("", "^"))
  for choice in choices {
    moves = moves_to_try(canyon)
    if moves.is_empty() { break }
    before = least_points_left(canyon)
    action = canyon.play(moves[choice % moves.size]) catch _ { continue }
    expect before <= Score {}.after(action).points() + least_points_left(canyon)
  }
}

// Canyons that are small enough to visit every position in.
type Cramped = long_string | two_climbers | two_pack_strings | three_mail_mules

fn Cramped.canyon(self) -> Canyon {
  match self {
    :long_string => cramped(6, [4], Lineup { mail: [0], climbers: [2] })
    :two_climbers => cramped(7, [3, 5], Lineup { mail: [0, 1], climbers: [0, 0] })
    :two_pack_strings => cramped(6, [], Lineup { mail: [], climbers: [1, 1] })
    :three_mail_mules => cramped(7, [1, 3, 5], Lineup { mail: [0, 2, 1], climbers: [0] })
  }
}

fn cramped(length: Column, stops: List<Column>, lineup: Lineup) -> Canyon {
  ledges: List<Ledge> = [ledge(:wall, 2, 2), ledge(:drop, 3, 3, :uphill_end)]
  Canyon.new(Trail { length, ledges, stops }, lineup)
}

// A best solution passes through few positions, so par alone would seldom show a slip in these.
fn expect_safe_shortcuts(positions: [Position]) {
  var look_alikes = Map<Fingerprint, Int?>()
  for position in positions {
    Position { canyon, points_left } = position
    expect look_alikes.get_or_insert(fingerprint(canyon), points_left) == points_left
    if points_left is some(points) { expect least_points_left(canyon) <= points }
    tried = moves_to_try(canyon)
    expect choices(canyon).all(choice => tried.has(choice.move))
  }
}

// This is what a hint asks for.
fn expect_best_ways_on(positions: [Position]) {
  for at in 0..positions.size by positions.size / 20 + 1 {
    Position { canyon, points_left } = positions[at]
    expect solved_score(canyon).map(score => score.points()) == points_left
  }
}

test "its shortcuts are safe in every position, and it knows the best way on or a dead end" {
  set_time_limit(120s)
  positions = survey(each(Cramped.all).canyon())
  expect positions[0].points_left is not none
  expect_safe_shortcuts(positions)
  expect_best_ways_on(positions)
  expect_best_ways_on(positions.filter(position => position.points_left is none))
}
