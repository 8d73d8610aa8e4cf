import ./helpers { command_for, drive, sample, sketch }
import ./trail { Ramps }

fn gone_count(canyon: Canyon) -> Int { canyon.walkers.count(walker => walker.is_gone) }

test "the strings start at the two ends, facing each other" {
  expect sketch(sample([1, 0], [2])) == "a-b-M . . . . H-x-x"
  expect sketch(sample([0], [2, 1])) == "a-M . . . H-x H-x-x"
}

test "a string follows its handler, and can be backed up" {
  var canyon = sample([1, 0], [2])
  drive(edit canyon, carrier, ">>")
  expect sketch(canyon) == ". . a-b-M . . H-x-x"
  drive(edit canyon, carrier, "<")
  expect sketch(canyon) == ". a-b-M . . . H-x-x"
}

test "nobody walks off the trail, or through anyone" {
  var canyon = sample([1, 0], [2])
  expect drive(edit canyon, carrier, "<") fails :no_ground
  drive(edit canyon, carrier, ">>>>")
  expect drive(edit canyon, carrier, ">") fails :blocked
  expect drive(edit canyon, 3, "<") fails :blocked
  expect sketch(canyon) == ". . . . a-b-M H-x-x"
}

test "only a handler can be told to move" {
  var canyon = sample([1, 0], [2])
  expect drive(edit canyon, each(1, 2, 4, 6, 255), ">") fails :no_handler
}

test "one string stands aside on a ledge while another goes by" {
  var canyon = sample([0], [2])
  expect drive(edit canyon, carrier, "^") fails :no_ramp
  drive(edit canyon, carrier, ">>^>")
  drive(edit canyon, 2, "<<<<")
  expect sketch(canyon, :wall) == "a-M"
  drive(edit canyon, carrier, ">")
  expect sketch(canyon) == ". . . H-x-x M . . ." and sketch(canyon, :wall) == ". a-"
}

test "a string that's longer than a dead-end ledge still blocks the trail" {
  var canyon = sample([1, 0], [1], :uphill_end)
  drive(edit canyon, carrier, ">^>")
  expect drive(edit canyon, carrier, ">") fails :no_ground
  expect drive(edit canyon, 3, "<<<<<") fails :blocked
  expect sketch(canyon, :wall) == "b-M"
}

test "a string can be backed onto a ledge" {
  var canyon = sample([0], [1], :uphill_end)
  drive(edit canyon, 2, "<<<<<<^>")
  expect sketch(canyon, :wall) == "H-x"
}

test "untied mules stay where they are, roped to each other" {
  var canyon = sample([1, 0], [2])
  drive(edit canyon, carrier, "1>>")
  expect sketch(canyon) == "a-b . . M . . H-x-x"
  expect canyon.mules_of(carrier).is_empty()
}

test "only a rope that the string has can be untied" {
  var canyon = sample([1, 0], [2])
  expect drive(edit canyon, carrier, each("0", "3", "22", "11")) fails :no_rope
}

test "walking or backing up to a loose mule ties it on" {
  var canyon = sample([1, 0], [2])
  drive(edit canyon, carrier, each("1><<", "2><<", "21<<"))
  expect sketch(canyon) == "a-b-M . . . . H-x-x"
  expect canyon.mules_of(carrier) == [1, 2]
}

test "a mule can be parked on a ledge" {
  var canyon = sample([1, 0], [1])
  drive(edit canyon, carrier, ">^>>>2")
  expect sketch(canyon) == ". . . . . . b-M H-x" and sketch(canyon, :wall) == ". a"
  drive(edit canyon, carrier, "<<<")
  expect sketch(canyon) == ". . . b-M . . . H-x" and sketch(canyon, :wall) == ". a"
}

test "any handler can lead loose mules, but not on both sides" {
  var canyon = sample([1, 0], [1])
  drive(edit canyon, carrier, "1>^")
  expect drive(edit canyon, 3, "<<<<<<<") fails :hands_full
  drive(edit canyon, 3, ">1<<")
  expect sketch(canyon) == "a-b-H . x . . . . ."
}

test "a handler who goes around loose mules leads them in the opposite order" {
  var canyon = sample([1, 0], [1])
  drive(edit canyon, carrier, ">>>>1^<<>")
  expect sketch(canyon) == ". . . M-a-b . . H-x"
  expect canyon.mules_of(carrier) == [2, 1]
}

test "a string can't be tied to the side of another" {
  var canyon = sample([2, 1, 0], [1])
  drive(edit canyon, carrier, ">>1>^<")
  expect sketch(canyon) == ". . a-b-c . . . H-x" and sketch(canyon, :wall) == "M ."
  expect drive(edit canyon, carrier, "<") fails :mid_string
}

test "a handler at the foot of a ramp that leads back over their mules is told why not" {
  var canyon = sample([1], [1])
  drive(edit canyon, carrier, ">>>>>")
  expect sketch(canyon) == ". . . . . b-M . H-x"
  expect drive(edit canyon, carrier, "^") fails :doubles_back

  // One step on, the tail is at the ramp, and can be backed up it.
  drive(edit canyon, carrier, ">^")
  expect sketch(canyon, :wall) == ". b-"
}

test "a handler who comes down a ramp to the far end of loose mules is told why not" {
  var canyon = sample([1, 0], [1])
  drive(edit canyon, carrier, ">>>1>^<")
  expect sketch(canyon) == ". . . a-b . . . H-x" and sketch(canyon, :wall) == "M ."
  expect drive(edit canyon, carrier, "<") fails :doubles_back
}

test "the last mule is left at its stop, and then the next is last" {
  var canyon = sample([1, 0], [])
  drive(edit canyon, carrier, ">>>>>")
  expect canyon.is_waiting(0)
  drive(edit canyon, carrier, ">")
  expect sketch(canyon) == ". . . . . . . b-M ."
  expect not canyon.is_waiting(0) and canyon.is_waiting(1) and not canyon.is_clear()
  drive(edit canyon, carrier, ">")
  expect canyon.is_clear()
}

test "a mule that isn't last passes its stop, and the carrier can't go home with mail" {
  var canyon = sample([0, 1], [])
  drive(edit canyon, carrier, ">>>>>")
  expect canyon.is_at_stop(canyon.walkers[1]) and canyon.holdup(canyon.walkers[1], 0) == :not_last
  drive(edit canyon, carrier, ">>")
  expect sketch(canyon) == ". . . . . . . b-a-M"
}

test "untying the mules behind one doesn't get it delivered" {
  var canyon = sample([0, 1], [])
  drive(edit canyon, carrier, each(">>>>>2", ">>>>>21"))
  expect canyon.is_waiting(0) and canyon.holdup(canyon.walkers[1], 0) == :not_whole
}

test "stops are served from the top down" {
  trail = Trail { length: 10, ledges: [], stops: [4, 6] }
  var canyon = Canyon.new(trail, Lineup { mail: [0, 1], climbers: [] })
  drive(edit canyon, carrier, ">>>>>>")
  expect canyon.is_at_stop(canyon.walkers[2])
  expect canyon.is_waiting(1) and canyon.holdup(canyon.walkers[2], 1) == :earlier_stop
}

test "a climber goes home at the rim, but not without their mules" {
  var canyon = sample([0], [1])
  drive(edit canyon, carrier, ">>^>")
  drive(edit canyon, 2, "<<<<<<<1<")
  expect sketch(canyon) == "H . x . . . . . . ."
  drive(edit canyon, 2, ">><")
  expect not canyon.has_handler(2) and not canyon.is_clear()
  drive(edit canyon, carrier, ">>>>")
  expect canyon.is_clear()
}

test "a step can always be walked back, unless it took someone off the trail" (choices: List<u8>) {
  keys = "<<<>>>^^12"
  var canyon = sample([1, 0], [1], each(Ramps.all))
  for choice in choices {
    (before, handler) = (copy canyon, Id(if choice % 2 == 0 { 0 } else { 3 }))
    command = command_for(Char(keys[choice / 2 % keys.size]))
    action = canyon.play(Move { handler, command }) catch _ { continue }
    if action is :step(_, _, _) and gone_count(canyon) == gone_count(before) {
      expect "<>^".char_list().any(key => {
        var back = copy canyon
        _ = back.play(Move { handler, command: command_for(key) }) catch _ { return false }
        back == before
      })
    }
  }
}
