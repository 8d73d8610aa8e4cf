import ./helpers { drive, sample }
import ./trail { Trail }
import ./walker { Lineup, carrier }

fn goal_after(mail: List<u8>, keys: Str) -> Text {
  var canyon = sample(mail, [])
  drive(edit canyon, carrier, keys)
  goal(canyon)
}

test "the goal is the next stop, and then home" {
  expect goal_after([1, 0], "").starts_with("Bring mule A to stop A")
  expect goal_after([1, 0], ">>>>>>").starts_with("Bring mule B to stop B")
  expect goal_after([0], ">>>>>>").starts_with("The mail is off.")
}

test "it says why a mule at its stop isn't delivered" {
  expect goal_after([0, 1], ">>>>>")
    == "Mule A is at its stop, but mail only comes off the last mule."
  expect goal_after([0, 1], ">>>>>2").ends_with("Mae must lead all of her mules, and no others.")
}

test "it says why a handler at their end doesn't leave" {
  expect goal_after([0], "1>>>>>>>>").starts_with("Mae will only leave with")
}

test "it says that the stops above come first" {
  trail = Trail { length: 10, ledges: [], stops: [4, 6] }
  var canyon = Canyon.new(trail, Lineup { mail: [0, 1], climbers: [] })
  drive(edit canyon, carrier, ">>>>>>")
  expect goal(canyon) == "Mule B is at its stop, but the stops above it come first."
}
