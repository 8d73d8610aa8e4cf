// Draws trails at random until one can be solved and is as hard as its level asks.
import random { Rng }
import ./canyon { Canyon }
import ./level { Level }
import ./puzzle { Puzzle }
import ./rules
import ./solver
import ./trail { Column, Ledge, Ramps, Trail }
import ./walker { Lineup }

// Searching this many takes about a tenth of a second. A trail that needs more is passed over.
const max_positions = 40_000

// Looks for a trail one draw at a time, since it can take a great many. A level and a number always
// lead to the same trail.
pub type Scout { level: Level, rng: Rng }

pub fn Scout.new(level: Level, number: Int) -> Scout {
  Scout { level, rng: random.stream(number, level.number()) }
}

// Draws a trail, and returns it if it will do.
pub fn Scout.try_next(edit self) -> Puzzle? {
  claim if result is some(found) {
    rules.is_fit_to_play(found.start.trail.value, found.start.walkers)
  }

  start = try draw_canyon(edit @rng, @level)
  :solved(moves) = solver.solve(start, max_positions) else return none
  puzzle = Puzzle.checked(start, moves) else panic("the solver's moves clear the trail")
  (fewest_knots, most_knots) = @level.knots
  if fewest_knots <= puzzle.par.knots <= most_knots { puzzle } else { none }
}

// Scouts without a pause, which suits a test but not the screen.
pub fn generate(level: Level, number: Int) -> Puzzle {
  var scout = Scout.new(level, number)
  loop {
    if scout.try_next() is some(puzzle) { return puzzle }
  }
}

// Returns none if the ledges got in each other's way.
fn draw_canyon(edit rng: Rng, level: Level) -> Canyon? {
  claim if result is some(start) { rules.is_fit_to_play(start.trail.value, start.walkers) }

  var ledges = List<Ledge>()
  for length in level.ledges {
    invariant rules.ledges_are_apart(ledges)

    ledge = draw_ledge(edit rng, level.length, length)
    if not ledges.all(other => can_share_trail(ledge, other)) { return none }
    ledges.push(ledge)
  }

  trail = Trail { length: level.length, ledges, stops: draw_stops(edit rng, level) }
  var mail = List.filled_by(level.mail, stop => u8(stop))
  rng.shuffle(edit mail)
  Canyon.new(trail, Lineup { mail, climbers: level.climbers })
}

fn draw_ledge(edit rng: Rng, trail_length: Int, length: Int) -> Ledge {
  first = rng.between(2, trail_length - 2 - length)
  Ledge {
    lane: if rng.chance(0.5) { :wall } else { :drop },
    first: Column(first),
    last: Column(first + length - 1),
    ramps: Ramps.all[rng.below(Ramps.all.size)],
  }
}

// Ledges in one lane need a gap between them, and mustn't both have a ramp into it. Otherwise a
// string could stand with an end at each ramp, and one key would have to mean both.
fn can_share_trail(a: Ledge, b: Ledge) -> Bool {
  if a.lane != b.lane { return true }
  (upper, lower) = if a.first < b.first { (a, b) } else { (b, a) }
  lower.first - upper.last > 2 and (upper.ramps is :uphill_end or lower.ramps is :downhill_end)
}

// Stops lie well down the trail, so that the strings meet before the mail is all off. No two are
// side by side, so that each delivery takes a move of its own.
fn draw_stops(edit rng: Rng, level: Level) -> List<Column> {
  claim rules.stops_are_apart(result)
  claim every column in result { column > level.mail }

  highest = max(level.mail + 1, level.length - 2 * level.mail - 2)
  loop {
    var stops = List.filled_by(level.mail, _ => Column(rng.between(highest, level.length - 2)))
    stops.sort()
    if every i in 1..stops.size { stops[i] - stops[i - 1] >= 2 } { return stops }
  }
}
