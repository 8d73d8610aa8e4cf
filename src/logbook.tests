import ./game { Game }
import ./generator { generate }

const trail = TrailId { level: :meeting, number: 1 }

// Thirteen hints clear the trail.
fn entry_after(hints: Int) -> Entry {
  var game = Game.new(generate(trail.level, trail.number))
  for _ in 0..hints { game.hint() }
  game.entry()
}

test "a trail that's struck off with no hints taken leaves no trace" {
  var logbook = Logbook { last_shown: trail }
  logbook.enter(trail, entry_after(0))
  expect logbook.strike_off(trail)
  expect logbook == Logbook { last_shown: trail }
  expect not logbook.strike_off(trail)
}

test "a struck-off trail's hints are kept until it has an entry again" {
  var logbook = Logbook {}
  logbook.enter(trail, entry_after(2))
  expect logbook.strike_off(trail)
  expect logbook.trails().is_empty() and logbook.hints_on(trail) == 2
  logbook.enter(trail, entry_after(3))
  expect logbook.struck_hints.is_empty() and logbook.hints_on(trail) == 3
}

test "a trail with a best isn't struck off, even if that wasn't unaided" {
  var logbook = Logbook {}
  logbook.enter(trail, entry_after(13))
  before = logbook
  expect not logbook.strike_off(trail)
  expect logbook == before
}
