import ./helpers { drive, sample }
import ./walker { carrier }

fn goal_after(mail: List<u8>, keys: Str) -> Text {
  var canyon = sample(mail, [])
  drive(edit canyon, carrier, keys)
  goal(canyon)
}

test "the goal is the next stop, and then home" {
  expect goal_after([1, 0], "").starts_with("Bring mule A to stop A")
  expect goal_after([1, 0], ">>>>>>").starts_with("Bring mule B to stop B")
  expect goal_after([0], ">>>>>>").starts_with("The mail is off.")
}

test "it says why a mule at its stop isn't delivered" {
  expect goal_after([0, 1], ">>>>>")
    == "Mule A is at its stop, but mail only comes off the last mule."
  expect goal_after([0, 1], ">>>>>2").ends_with("Mae must lead all of her mules, and no others.")
}

test "it says why a handler at their end doesn't leave" {
  expect goal_after([0], "1>>>>>>>>").starts_with("Mae will only leave with")
}
