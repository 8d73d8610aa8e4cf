// Slow and obvious searches, which the solver is checked against. So they take none of its
// shortcuts: they try every key, tell all mules apart and estimate nothing.
import /src/canyon { Action, Canyon, Command, Move }
import /src/trail { Spot }
import /src/walker { Id, Walker }

// Tries every key in every position, cheapest first. Returns none if there's no way through.
pub fn fewest_points(start: Canyon) -> Int? {
  var by_points: List<List<Canyon>> = [[start]], cheapest = Map<List<Stance?>, Int>(), points = 0
  while points < by_points.size {
    while by_points[points].pop() is some(canyon) {
      if canyon.is_clear() { return points }
      for choice in take choices(canyon) {
        total = points + choice.points
        edit best = cheapest.get_or_insert(stances(choice.next), Int.max_value())
        if best <= total { continue }

        best = total
        by_points.grow_to(total + 1, [])
        by_points[total].push(choice.next)
      }
    }

    points += 1
  }

  none
}

// `points_left` is none at a dead end.
pub data Position { canyon: Canyon, points_left: Int? = none }

// A move that leads to a position, from the one with this index.
type Arrival { from: Size, points: Int }

// Returns every position that can be reached, with the fewest points that finish from each.
pub fn survey(start: Canyon) -> List<Position> {
  var positions: List<Position> = [Position { canyon: start }], arrivals: List<List<Arrival>> = [[]]
  var indexes = Map<List<Stance?>, Size>(), from = 0
  indexes[stances(start)] = 0
  while from < positions.size {
    for choice in take choices(positions[from].canyon) {
      to: Size = indexes.get_or_insert(stances(choice.next), positions.size)
      if to == positions.size {
        positions.push(Position { canyon: choice.next })
        arrivals.push([])
      }

      arrivals[to].push(Arrival { from, points: choice.points })
    }

    from += 1
  }

  count_back(edit positions, arrivals)
  positions
}

// Works back from the cleared trail, cheapest first.
fn count_back(edit positions: [Position], arrivals: [List<Arrival>]) {
  cleared = positions.find_where(position => position.canyon.is_clear()) else return
  var by_points: List<List<Size>> = [[cleared]], points = 0
  while points < by_points.size {
    while by_points[points].pop() is some(at) {
      if positions[at].points_left is not none { continue }
      positions[at].points_left = points
      for arrival in arrivals[at] {
        by_points.grow_to(points + arrival.points + 1, [])
        by_points[points + arrival.points].push(arrival.from)
      }
    }

    points += 1
  }
}

pub data Choice { move: Move, points: Int, next: Canyon }

// What each key asks for.
const commands: List<Command> = [
  Command.walk(:uphill),
  :walk(:downhill),
  :turn(:wall),
  :turn(:drop),
] + List.filled_by(9, index => Command.untie(u8(index + 1)))

// Returns every move that isn't refused.
pub fn choices(canyon: Canyon) -> List<Choice> {
  var allowed = List<Choice>()
  for handler in canyon.handlers() {
    for command in commands {
      move = Move { handler, command }
      _ = canyon.action_for(move) catch _ { continue }  // This saves copying the canyon.
      var next = copy canyon
      action = next.play(move) catch _ { panic("a move that has an action is made") }
      allowed.push(Choice { move, points: points_for(action), next })
    }
  }

  allowed
}

table points_for(action: Action) -> Int {
  :step(_, _, _)  => 1
  :tie(_, _, _)   => 5
  :untie(_, _, _) => 0
}

pub type Stance { spot: Spot, uphill_rope: Id?, downhill_rope: Id? }

// All that a player can see of each walker, or none for one who has left.
pub fn stances(canyon: Canyon) -> List<Stance?> {
  canyon.walkers.map(walker => {
    if walker.is_gone { return none }
    Walker { spot, uphill_rope, downhill_rope, .. } = walker
    some(Stance { spot, uphill_rope, downhill_rope })
  })
}
