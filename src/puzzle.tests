import ./helpers { command_for, sample }
import ./walker { carrier }

fn par_of(keys: Str) -> Score? {
  moves = keys.char_list().map(key => Move { handler: carrier, command: command_for(key) })
  Puzzle.checked(sample([1, 0], []), moves)?.par
}

test "par is the score of the solution" {
  expect par_of(">>>>>>>") == Score { steps: 7, knots: 0 }
  expect par_of("1<>>>>>>>") == Score { steps: 7, knots: 1 }
}

test "moves that stop short, or that break a rule, make no puzzle" {
  expect par_of(each("", ">>>>>>", "<>>>>>>>", "1>>>>>>>")) is none
}
