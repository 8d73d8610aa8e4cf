// Finds the cheapest way to clear a canyon, by an A* search over the moves that a player has.
import ./canyon { Action, Canyon, Move, string_reaches }
import ./rules
import ./score { Score, points_per_knot }
import ./trail { Way }
import ./walker { Id, Walker, carrier }

pub type Outcome = solved(List<Move>) | impossible | gave_up

// A position that the search has reached, as the move that led there from an earlier one.
type Visit { earlier: Size?, move: Move }

// `estimate` is the fewest points that a solution through this position could have.
type Candidate { canyon: Canyon, score: Score, estimate: Int, visit: Size? }

fn is_more_promising(a: Candidate, b: Candidate) -> Bool {
  (a.estimate, b.score.points()) < (b.estimate, a.score.points())
}

// Gives up once it has seen more than `max_positions`, so that nobody is kept waiting.
pub fn solve(start: Canyon, max_positions: Int) -> Outcome {
  var visits = List<Visit>(), open = Heap<Candidate>(), cheapest = Map<Fingerprint, Int>()
  cheapest[fingerprint(start)] = 0
  open.push(
    Candidate { canyon: start, score: Score {}, estimate: 0, visit: none },
    is_more_promising,
  )

  while open.pop(is_more_promising) is some(current) {
    if current.canyon.is_clear() { return :solved(moves_to(current.visit, visits)) }
    if cheapest.size > max_positions { return :gave_up }
    if cheapest.get(fingerprint(current.canyon)) != current.score.points() { continue }

    for move in moves_to_try(current.canyon) {
      // Many moves are refused, and it's cheaper to find that out before copying the canyon.
      _ = current.canyon.action_for(move) catch _ { continue }
      var next = copy current.canyon
      action = next.play(move) catch _ { continue }
      total = current.score.after(action)
      edit best = cheapest.get_or_insert(fingerprint(next), Int.max_value())
      if best <= total.points() { continue }

      best = total.points()
      estimate = total.points() + least_points_left(next)
      open.push(
        Candidate { canyon: next, score: total, estimate, visit: visits.size },
        is_more_promising,
      )
      visits.push(Visit { earlier: current.visit, move })
    }
  }

  :impossible
}

fn moves_to(last: Size?, visits: [Visit]) -> List<Move> {
  var moves = List<Move>(), at = last
  while at is some(index) {
    moves.push(visits[index].move)
    at = visits[index].earlier
  }

  moves.reversed()
}

// A handler can walk, turn onto either side, or untie any rope that their string has.
spec fn is_worth_trying(canyon: Canyon, move: Move) -> Bool {
  match move.command {
    :walk(_) => true
    :turn(lane) => lane != :main
    :untie(rope) => 1 <= rope < canyon.walkers.count(walker => walker.is_in(move.handler))
  }
}

proof fn fair_moves_are_worth_trying(canyon: Canyon, move: Move, action: Action) {
  require rules.is_fair(canyon.trail.value, canyon.walkers, move, action)
  claim is_worth_trying(canyon, move)

  if action is :untie(_, way, mule) { string_reaches(canyon, move.handler, way, mule) }
}

fn moves_to_try(canyon: Canyon) -> List<Move> {
  // A player has no move that the search overlooks.
  claim every move: Move {
    every action: Action {
      if rules.is_fair(canyon.trail.value, canyon.walkers, move, action) { result.has(move) }
    }
  } by {
    fair_moves_are_worth_trying(canyon, move, action)
  }

  var moves = List<Move>()
  handlers = canyon.handlers()
  for at, handler in handlers {
    invariant every move: Move {
      if handlers[..at].has(move.handler) and is_worth_trying(canyon, move) { moves.has(move) }
    }

    for way in Way.all { moves.push(Move { handler, command: :walk(way) }) }
    moves.push(Move { handler, command: :turn(:wall) })
    moves.push(Move { handler, command: :turn(:drop) })
    spec so_far = moves
    for rope in 1..canyon.walkers.count(walker => walker.is_in(handler)) {
      invariant so_far.is_prefix_of(moves)
      invariant every earlier: u8 {
        if 1 <= earlier < rope { moves.has(Move { handler, command: :untie(earlier) }) }
      }

      moves.push(Move { handler, command: :untie(u8(rope)) })
    }
  }

  moves
}

// Every handler has to walk home, and every rope that's missing has to be tied. This must never be
// too high, or par wouldn't be the best score.
fn least_points_left(canyon: Canyon) -> Int {
  var steps = 0, knots = 0
  for walker in canyon.walkers {
    if walker.is_gone { continue }
    match walker.role {
      :handler => steps += (Int(walker.spot.column) - canyon.home_of(walker.owner).column).abs()
      :mail(stop) => if not has_rope_for_delivery(canyon, walker, stop) { knots += 1 }
      :pack => knots += 1
    }

    // A climber's mules may be in any order, so any rope within that party is one fewer to tie.
    if walker.owner != carrier
        and walker.downhill_rope is some(other)
        and canyon.walkers[other].owner == walker.owner {
      knots -= 1
    }
  }

  steps + points_per_knot * knots
}

// When a mule is delivered, it's roped to one for a later stop, or to the carrier if there's none.
fn has_rope_for_delivery(canyon: Canyon, mule: Walker, stop: u8) -> Bool {
  Way.all.any(way => {
    other = mule.rope(way) else return false
    match canyon.walkers[other].role {
      :handler => other == carrier and not canyon.is_waiting(stop + 1)
      :mail(other_stop) => other_stop > stop
      :pack => false
    }
  })
}

const max_columns = 16

// A byte for each spot, which says who is there and which lane their downhill rope leads to. One
// climber's mules all look alike here, which saves the search from trying them in every order.
type Fingerprint = [u8; 3 * max_columns]

fn fingerprint(canyon: Canyon) -> Fingerprint {
  require canyon.trail.length <= max_columns

  var bytes: Fingerprint = [0; 3 * max_columns]
  for id, walker in canyon.walkers {
    if walker.is_gone { continue }
    who = if walker.role is :pack { Int(walker.owner) + 1 } else { id }
    rope = if walker.downhill_rope is some(other) {
      Int(canyon.walkers[other].spot.lane)
    } else {
      3
    }

    bytes[max_columns * Int(walker.spot.lane) + walker.spot.column] = u8(4 * (who + 1) + rope)
  }

  bytes
}
