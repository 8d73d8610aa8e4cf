import /test/plain_search { fewest_points }
import ./helpers { command_for, drive, ledge, sample }
import ./trail { Column, Ramps, Trail }
import ./walker { Lineup }

// Plays the solver's solution, and returns none if it says that there isn't one.
fn solved_score(start: Canyon) -> Score? {
  outcome = solve(start, 1_000_000)
  if outcome is :gave_up { panic("the search gave up") }
  :solved(moves) = outcome else return none
  var canyon = copy start, score = Score {}
  for move in moves { score = score.after(canyon.play(move)) }
  if not canyon.is_clear() { panic("the solution doesn't clear the trail") }
  score
}

test "a string that fits the ledge needs no knots" {
  expect solved_score(sample([0], [2])) == Score { steps: 15, knots: 0 }
}

test "strings that are both too long for the ledge get by with one knot" {
  expect solved_score(sample([1, 0], [2]))?.knots == 1
}

test "with no ledge there's no solution" {
  trail = Trail { length: 6, ledges: [], stops: [4] }
  expect solve(Canyon.new(trail, Lineup { mail: [0], climbers: [1] }), 10_000) is :impossible
}

test "the search gives up at its limit" { expect solve(sample([1, 0], [2]), 50) is :gave_up }

test "it finds the same best score as a plain search" {
  first = Column(each(2, 3))
  trail = Trail {
    length: 7,
    ledges: [ledge(:wall, first, first + 1, each(Ramps.all)), ledge(:drop, 3, 3, :downhill_end)],
    stops: [3, 5],
  }

  lineup = each(
    Lineup { mail: [0], climbers: [1] },
    Lineup { mail: [0, 1], climbers: [0] },
    Lineup { mail: [], climbers: [2] },
  )
  start = Canyon.new(trail, lineup)
  expect solved_score(start).map(score => score.points()) == fewest_points(start)
}

test "the estimate never drops by more than a move costs" (choices: List<u8>) {
  trail = Trail { length: 10, ledges: [ledge(:wall, 4, 5)], stops: [2, 4, 6] }
  var canyon = Canyon.new(trail, Lineup { mail: each([1, 2, 0], [2, 0, 1]), climbers: [2] })
  drive(edit canyon, carrier, each("", "^"))
  for choice in choices {
    moves = moves_to_try(canyon)
    if moves.is_empty() { break }
    before = least_points_left(canyon)
    action = canyon.play(moves[choice % moves.size]) catch _ { continue }
    expect before <= Score {}.after(action).points() + least_points_left(canyon)
  }
}
