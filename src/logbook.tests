import ./helpers { first_trail, game_after }

test "a trail that's struck off with no hints taken leaves no trace" {
  var logbook = Logbook { last_shown: first_trail }
  logbook.enter(first_trail, game_after(0).entry())
  expect logbook.strike_off(first_trail)
  expect logbook == Logbook { last_shown: first_trail }
  expect not logbook.strike_off(first_trail)
}

test "a struck-off trail's hints are kept until it has an entry again" {
  var logbook = Logbook {}
  logbook.enter(first_trail, game_after(2).entry())
  expect logbook.strike_off(first_trail)
  expect logbook.trails().is_empty() and logbook.hints_on(first_trail) == 2
  logbook.enter(first_trail, game_after(3).entry())
  expect logbook.struck_hints.is_empty() and logbook.hints_on(first_trail) == 3
}

test "a trail with a best isn't struck off, even if that wasn't unaided" {
  var logbook = Logbook {}
  logbook.enter(first_trail, game_after(13).entry())
  before = logbook
  expect not logbook.strike_off(first_trail)
  expect logbook == before
}
