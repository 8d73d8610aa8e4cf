import ./helpers { command_for, ledge, puzzle_of, sample }
import ./trail { Column, Ledge, Trail }
import ./walker { Lineup, carrier }

fn par_of(keys: Str) -> Score? {
  moves = keys.char_list().map(key => Move { handler: carrier, command: command_for(key) })
  Puzzle.checked(sample([1, 0], []), moves)?.par
}

test "par is the score of the solution" {
  expect par_of(">>>>>>>") == Score { steps: 7, knots: 0 }
  expect par_of("1<>>>>>>>") == Score { steps: 7, knots: 1 }
}

test "moves that stop short, or that break a rule, make no puzzle" {
  expect par_of(each("", ">>>>>>", "<>>>>>>>", "1>>>>>>>")) is none
}

fn puzzle_with(
  ledges: List<Ledge>,
  stops: List<Column> = [4, 6],
  mail: List<u8> = [1, 0],
) -> Puzzle {
  puzzle_of(Canyon.new(Trail { length: 8, ledges, stops }, Lineup { mail, climbers: [0] }))
}

test "puzzles differ by a ledge, a ramp, a stop or the line-up, but not by the ledges' order" {
  (wall, drop) = (ledge(:wall, 3, 4), ledge(:drop, 3, 3))
  puzzle = puzzle_with([wall, drop])
  expect puzzle.is_same_as(puzzle_with([drop, wall]))

  other = each(
    puzzle_with([wall]),
    puzzle_with([wall, ledge(:drop, 4, 4)]),
    puzzle_with([wall, ledge(:drop, 3, 3, :uphill_end)]),
    puzzle_with([wall, drop], stops: [3, 6]),
    puzzle_with([wall, drop], mail: [0, 1]),
  )
  expect not puzzle.is_same_as(other) and not other.is_same_as(puzzle)
}
