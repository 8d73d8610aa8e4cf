// Draws trails at random until one can be solved and is as hard as its level asks.
import random { Rng }
import ./canyon { Canyon }
import ./level { Level }
import ./puzzle { Puzzle }
import ./rules
import ./solver
import ./trail { Column, Ledge, Ramps, Trail }
import ./walker { Lineup }

// Searching this many takes about a tenth of a second. A trail that needs more is passed over.
const max_positions = 40_000

// A level and a number always give the same trail.
pub fn generate(level: Level, number: Int) -> Puzzle {
  claim rules.is_fit_to_play(result.start.trail.value, result.start.walkers)

  var rng = random.stream(number, level.number())
  (fewest_knots, most_knots) = level.knots
  loop {
    start = draw_canyon(edit rng, level) else continue
    :solved(moves) = solver.solve(start, max_positions) else continue
    puzzle = Puzzle.checked(start, moves) else panic("the solver's moves clear the trail")
    if fewest_knots <= puzzle.par.knots <= most_knots { return puzzle }
  }
}

// Returns none if the ledges got in each other's way.
fn draw_canyon(edit rng: Rng, level: Level) -> Canyon? {
  claim if result is some(start) { rules.is_fit_to_play(start.trail.value, start.walkers) }

  var ledges = List<Ledge>()
  for length in level.ledges {
    invariant rules.ledges_are_apart(ledges)

    ledge = draw_ledge(edit rng, level.length, length)
    if not ledges.all(other => can_share_trail(ledge, other)) { return none }
    ledges.push(ledge)
  }

  trail = Trail { length: level.length, ledges, stops: draw_stops(edit rng, level) }
  var mail = List.filled_by(level.mail, stop => u8(stop))
  rng.shuffle(edit mail)
  Canyon.new(trail, Lineup { mail, climbers: level.climbers })
}

fn draw_ledge(edit rng: Rng, trail_length: Int, length: Int) -> Ledge {
  first = rng.between(2, trail_length - 2 - length)
  Ledge {
    lane: if rng.chance(0.5) { :wall } else { :drop },
    first: Column(first),
    last: Column(first + length - 1),
    ramps: Ramps.all[rng.below(Ramps.all.size)],
  }
}

// Ledges in one lane need a gap between them, and mustn't both have a ramp into it. Otherwise a
// string could stand with an end at each ramp, and one key would have to mean both.
fn can_share_trail(a: Ledge, b: Ledge) -> Bool {
  if a.lane != b.lane { return true }
  (upper, lower) = if a.first < b.first { (a, b) } else { (b, a) }
  lower.first - upper.last > 2 and (upper.ramps is :uphill_end or lower.ramps is :downhill_end)
}

// Stops lie well down the trail, so that the strings meet before the mail is all off. No two are
// side by side, so that each delivery takes a move of its own.
fn draw_stops(edit rng: Rng, level: Level) -> List<Column> {
  claim rules.stops_are_apart(result)
  claim every column in result { column > level.mail }

  highest = max(level.mail + 1, level.length - 2 * level.mail - 2)
  loop {
    var stops = List.filled_by(level.mail, _ => Column(rng.between(highest, level.length - 2)))
    stops.sort()
    if every i in 1..stops.size { stops[i] - stops[i - 1] >= 2 } { return stops }
  }
}
