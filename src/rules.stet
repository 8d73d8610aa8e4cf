// The rules of the trail, as claims about everyone before and after one move. They're written from
// the spec's words and don't call the code that makes a move, so that one slip can't change both.
// That goes for small helpers too, such as `Trail.links`: read only the fields of a type here.
import ./canyon { Action, Command, Move, Refusal }
import ./trail { Column, Lane, Ledge, Spot, Trail, Way }
import ./walker { Id, Walker, carrier }

spec fn covers(ledge: Ledge, spot: Spot) -> Bool {
  spot.lane == ledge.lane and ledge.first <= spot.column <= ledge.last
}

pub spec fn is_ground(trail: Trail, spot: Spot) -> Bool {
  0 <= spot.column < trail.length
    and (spot.lane is :main or any ledge in trail.ledges { covers(ledge, spot) })
}

// A ramp joins the spot at an end of a ledge to the trail, just beyond that end.
spec fn is_ramp(ledge: Ledge, foot: Spot, top: Spot) -> Bool {
  at_uphill_end = top.column == ledge.first and foot.column == ledge.first - 1
  at_downhill_end = top.column == ledge.last and foot.column == ledge.last + 1
  foot.lane is :main and top.lane == ledge.lane and match ledge.ramps {
    :uphill_end => at_uphill_end
    :downhill_end => at_downhill_end
    :both_ends => at_uphill_end or at_downhill_end
  }
}

// A step goes to the next spot in its lane, or up or down a ramp.
pub spec fn is_step(trail: Trail, from: Spot, to: Spot) -> Bool {
  is_ground(trail, from)
    and is_ground(trail, to)
    and if from.lane == to.lane {
      to.column == from.column - 1 or to.column == from.column + 1
    } else {
      any ledge in trail.ledges { is_ramp(ledge, from, to) or is_ramp(ledge, to, from) }
    }
}

pub spec fn is_step_toward(trail: Trail, from: Spot, way: Way, to: Spot) -> Bool {
  is_step(trail, from, to) and (to.column < from.column) == (way is :uphill)
}

spec fn is_in_string(walker: Walker, head: Id) -> Bool {
  not walker.is_gone and walker.head == head
}

spec fn rope_ahead(walker: Walker, way: Way) -> Id? {
  if way is :uphill { walker.uphill_rope } else { walker.downhill_rope }
}

spec fn rope_behind(walker: Walker, way: Way) -> Id? {
  if way is :uphill { walker.downhill_rope } else { walker.uphill_rope }
}

pub spec fn places_beyond(walker: Walker, way: Way, other: Walker) -> Int {
  if way is :uphill {
    other.spot.column - walker.spot.column
  } else {
    walker.spot.column - other.spot.column
  }
}

pub spec fn nobody_is_replaced(before: [Walker], after: [Walker]) -> Bool {
  after.size == before.size and every i in 0..before.size {
    after[i].role == before[i].role
      and after[i].owner == before[i].owner
      and if before[i].is_gone { after[i].is_gone }
  }
}

spec fn keeps_to_trail(before: Walker, after: Walker) -> Bool {
  not before.is_gone and before.spot.lane is :main and after.spot.lane is :main
}

pub spec fn nobody_passes(before: [Walker], after: [Walker]) -> Bool {
  after.size == before.size and every i in 0..before.size {
    every j in 0..before.size {
      if keeps_to_trail(before[i], after[i])
          and keeps_to_trail(before[j], after[j])
          and before[i].spot.column < before[j].spot.column {
        after[i].spot.column < after[j].spot.column
      }
    }
  }
}

// Whoever moves takes one step, in the string of a handler who steps the same way.
pub spec fn only_the_led_move(
  trail: Trail,
  before: [Walker],
  after: [Walker],
  handler: Id,
) -> Bool {
  after.size == before.size and every i in 0..before.size {
    if after[i].spot != before[i].spot {
      handler < before.size
        and before[handler].role is :handler
        and not before[handler].is_gone
        and before[i].head == handler
        and is_step(trail, before[i].spot, after[i].spot)
        and (after[i].spot.column - before[i].spot.column).abs() == 1
        and after[i].spot.column - before[i].spot.column
          == after[handler].spot.column - before[handler].spot.column
    }
  }
}

// The other rules go by `head`. This says that sharing a head means being roped together.
pub spec fn ropes_make_the_strings(trail: Trail, walkers: [Walker], way: Way) -> Bool {
  every walker in walkers {
    if walker.is_gone {
      true
    } else if rope_ahead(walker, way) is some(next) {
      next < walkers.size
        and is_in_string(walkers[next], walker.head)
        and is_step_toward(trail, walker.spot, way, walkers[next].spot)
    } else {
      every other in walkers {
        if is_in_string(other, walker.head) { places_beyond(other, way, walker) <= 0 }
      }
    }
  }
}

// A move never shifts another handler's string, adds to it or takes from it.
pub spec fn other_strings_are_left_alone(before: [Walker], after: [Walker], handler: Id) -> Bool {
  after.size == before.size and every i in 0..before.size {
    if not before[i].is_gone
        and (is_led_by_another(before, before[i], handler)
          or is_led_by_another(before, after[i], handler)) {
      after[i].head == before[i].head and after[i].spot == before[i].spot
    }
  }
}

spec fn is_led_by_another(walkers: [Walker], walker: Walker, handler: Id) -> Bool {
  walker.head != handler and walker.head < walkers.size and walkers[walker.head].role is :handler
}

// The move asks for this action, and no rule forbids it.
pub spec fn is_fair(trail: Trail, walkers: [Walker], move: Move, action: Action) -> Bool {
  handler = move.handler
  handler < walkers.size
    and walkers[handler].role is :handler
    and not walkers[handler].is_gone
    and match action {
      :step(end, way, to) => heads_for(trail, walkers, move, end, way, to)
        and every other in walkers { other.is_gone or other.spot != to }
      :tie(end, way, mule) => mule < walkers.size
        and heads_for(trail, walkers, move, end, way, walkers[mule].spot)
        and is_loose(walkers, walkers[mule])
        and rope_behind(walkers[mule], way) is none
        and (end != handler or rope_behind(walkers[end], way) is none)
      :untie(end, way, mule) => move.command is :untie(rope)
        and end < walkers.size
        and mule < walkers.size
        and is_in_string(walkers[end], handler)
        and rope_ahead(walkers[end], way) == some(mule)
        and rope > 0
        and places_beyond(walkers[mule], way, walkers[handler]) == rope
    }
}

// The move sends this end of the handler's string toward `to`.
spec fn heads_for(
  trail: Trail,
  walkers: [Walker],
  move: Move,
  end: Id,
  way: Way,
  to: Spot,
) -> Bool {
  end < walkers.size
    and is_in_string(walkers[end], move.handler)
    and rope_ahead(walkers[end], way) is none
    and is_step_toward(trail, walkers[end].spot, way, to)
    and move.command == command_to(walkers[end].spot, way, to)
}

spec fn command_to(from: Spot, way: Way, to: Spot) -> Command {
  if from.lane is :main and to.lane != :main { :turn(to.lane) } else { :walk(way) }
}

// What the player is told of a refused move is so.
pub spec fn is_true_reason(trail: Trail, walkers: [Walker], move: Move, refusal: Refusal) -> Bool {
  handler = move.handler
  if handler >= walkers.size or walkers[handler].role != :handler or walkers[handler].is_gone {
    return refusal is :no_handler
  }

  match refusal {
    :no_handler => false
    :no_ground => move.command is :walk(way) and every end: Id {
      every to: Spot { not heads_for(trail, walkers, move, end, way, to) }
    }
    :no_ramp => move.command is :turn(lane) and every end: Id {
      every way: Way { not is_end_at_ramp(trail, walkers, handler, end, way, lane) }
    }
    :no_rope => move.command is :untie(_)
      and every action: Action { not is_fair(trail, walkers, move, action) }
    :blocked | :hands_full | :mid_string => runs_into_someone(trail, walkers, move, refusal)
    :doubles_back => runs_into_someone(trail, walkers, move, refusal)
      or (move.command is :turn(lane) and any end: Id {
        any way: Way {
          is_end_at_ramp(trail, walkers, handler, end, way, lane)
            and rope_ahead(walkers[end], way) is not none
        }
      })
  }
}

// This end of the handler's string is at the foot of a ramp that leads this way into the lane.
spec fn is_end_at_ramp(
  trail: Trail,
  walkers: [Walker],
  handler: Id,
  end: Id,
  way: Way,
  lane: Lane,
) -> Bool {
  end < walkers.size
    and is_in_string(walkers[end], handler)
    and (walkers[end].uphill_rope is none or walkers[end].downhill_rope is none)
    and walkers[end].spot.lane is :main
    and lane != :main
    and any top: Spot {
      top.lane == lane and is_step_toward(trail, walkers[end].spot, way, top)
    }
}

spec fn runs_into_someone(trail: Trail, walkers: [Walker], move: Move, refusal: Refusal) -> Bool {
  any end: Id {
    any way: Way {
      any other in walkers {
        heads_for(trail, walkers, move, end, way, other.spot)
          and is_in_the_way(walkers, walkers[end], way, other, refusal)
      }
    }
  }
}

// For this reason, an end of a string can't tie on the walker that it has come up against.
spec fn is_in_the_way(
  walkers: [Walker],
  end: Walker,
  way: Way,
  other: Walker,
  refusal: Refusal,
) -> Bool {
  not other.is_gone and is_loose(walkers, other) == (refusal != :blocked) and match refusal {
    :blocked => true
    :hands_full => end.role is :handler and rope_behind(end, way) is not none
    :mid_string => other.uphill_rope is not none and other.downhill_rope is not none
    :doubles_back => rope_behind(other, way) is not none and rope_ahead(other, way) is none
    else => false
  }
}

// Ledges in one lane don't touch, and their ramps don't face each other. Otherwise one key could
// ask for two different steps.
pub spec fn ledges_are_apart(ledges: [Ledge]) -> Bool {
  every upper in ledges {
    every lower in ledges {
      if upper.lane == lower.lane and upper.first <= lower.first and upper != lower {
        lower.first > upper.last + 1
          and (upper.ramps is :uphill_end or lower.ramps is :downhill_end)
      }
    }
  }
}

// The action is all that happened to anyone's spot, string or ropes, apart from who left.
pub spec fn is_what_happened(
  trail: Trail,
  before: [Walker],
  after: [Walker],
  handler: Id,
  action: Action,
) -> Bool {
  after.size == before.size and match action {
    :step(end, way, to) => end < before.size
      and is_in_string(before[end], handler)
      and only_steps(trail, before, after, end, way, to)
    :tie(end, way, mule) => end < before.size
      and mule < before.size
      and is_in_string(before[end], handler)
      and only_ties(trail, before, after, end, way, mule)
    :untie(end, way, mule) => end < before.size
      and mule < before.size
      and is_in_string(before[end], handler)
      and only_unties(before, after, end, way, mule)
  }
}

// The rope is as expected, unless it led to someone who has left the trail and taken it along.
pub spec fn is_rope(after: [Walker], rope: Id?, expected: Id?) -> Bool {
  rope == expected
    or (rope is none and expected is some(other) and other < after.size and after[other].is_gone)
}

// The whole string moves up, each into the place of the one ahead.
spec fn only_steps(
  trail: Trail,
  before: [Walker],
  after: [Walker],
  end: Id,
  way: Way,
  to: Spot,
) -> Bool {
  require after.size == before.size, end < before.size

  is_step_toward(trail, before[end].spot, way, to)
    and after[end].spot == to
    and every i in 0..before.size {
      after[i].head == before[i].head
        and is_rope(after, after[i].uphill_rope, before[i].uphill_rope)
        and is_rope(after, after[i].downhill_rope, before[i].downhill_rope)
        and if is_in_string(before[i], before[end].head) {
          i == end
            or (rope_ahead(before[i], way) is some(ahead)
              and ahead < before.size
              and after[i].spot == before[ahead].spot)
        } else {
          after[i].spot == before[i].spot
        }
    }
}

// One new rope adds a string that had no handler.
spec fn only_ties(
  trail: Trail,
  before: [Walker],
  after: [Walker],
  end: Id,
  way: Way,
  mule: Id,
) -> Bool {
  require after.size == before.size, end < before.size, mule < before.size

  is_loose(before, before[mule])
    and is_step_toward(trail, before[end].spot, way, before[mule].spot)
    and rope_ahead(before[end], way) is none
    and rope_behind(before[mule], way) is none
    and every i in 0..before.size {
      joins = is_in_string(before[i], before[mule].head)
      ahead = if i == end { some(mule) } else { rope_ahead(before[i], way) }
      behind = if i == mule { some(end) } else { rope_behind(before[i], way) }
      after[i].spot == before[i].spot
        and after[i].head == (if joins { before[end].head } else { before[i].head })
        and is_rope(after, rope_ahead(after[i], way), ahead)
        and is_rope(after, rope_behind(after[i], way), behind)
    }
}

// One rope is gone, and the mules beyond it are a string of their own.
spec fn only_unties(before: [Walker], after: [Walker], end: Id, way: Way, mule: Id) -> Bool {
  require after.size == before.size, end < before.size, mule < before.size

  rope_ahead(before[end], way) == some(mule) and every i in 0..before.size {
    parts =
      is_in_string(before[i], before[end].head) and places_beyond(before[i], way, before[end]) > 0
    ahead = if i == end { none } else { rope_ahead(before[i], way) }
    behind = if i == mule { none } else { rope_behind(before[i], way) }
    after[i].spot == before[i].spot
      and after[i].head == (if parts { mule } else { before[i].head })
      and is_rope(after, rope_ahead(after[i], way), ahead)
      and is_rope(after, rope_behind(after[i], way), behind)
  }
}

spec fn is_loose(walkers: [Walker], mule: Walker) -> Bool {
  not mule.is_gone and every other in walkers {
    if is_in_string(other, mule.head) { other.role != :handler }
  }
}

pub spec fn someone_steps(before: [Walker], after: [Walker]) -> Bool {
  after.size == before.size and any i in 0..before.size { after[i].spot != before[i].spot }
}

pub spec fn a_mule_is_tied_on(before: [Walker], after: [Walker]) -> Bool {
  after.size == before.size and any i in 0..before.size {
    is_loose(before, before[i]) and after[i].head != before[i].head
  }
}

// The mule is in the carrier's string, and the rest of that string is between the two of them.
pub spec fn is_last(before: [Walker], after: [Walker], mule: Walker) -> Bool {
  after.size == before.size and mule.head == carrier and every j in 0..before.size {
    if not before[j].is_gone and after[j].head == carrier {
      mule.spot.column <= after[j].spot.column <= after[carrier].spot.column
        or after[carrier].spot.column <= after[j].spot.column <= mule.spot.column
    }
  }
}

// A mail mule leaves the trail only at its own stop, and only from the tail of the carrier's
// string.
pub spec fn only_the_last_is_delivered(trail: Trail, before: [Walker], after: [Walker]) -> Bool {
  after.size == before.size and every i in 0..before.size {
    if before[i].role is :mail(stop) and not before[i].is_gone and after[i].is_gone {
      stop < trail.stops.size
        and after[i].spot.lane is :main
        and after[i].spot.column == trail.stops[stop]
        and is_last(before, after, after[i])
    }
  }
}

// Anyone else leaves only in their own handler's string, with that handler at the right end.
pub spec fn others_leave_by_their_end(trail: Trail, before: [Walker], after: [Walker]) -> Bool {
  after.size == before.size and every i in 0..before.size {
    if before[i].role is :handler | :pack and not before[i].is_gone and after[i].is_gone {
      owner = before[i].owner
      owner < after.size
        and after[i].head == owner
        and after[owner].is_gone
        and after[owner].spot.column == if owner == carrier { trail.length - 1 } else { 0 }
    }
  }
}

// Once the move is made, the handler leads all of their mules that were left, and no others.
spec fn leads_own_mules(before: [Walker], after: [Walker], handler: Id) -> Bool {
  after.size == before.size and every i in 0..before.size {
    if not before[i].is_gone { (after[i].head == handler) == (before[i].owner == handler) }
  }
}

// The mule is last in the carrier's whole string, at its own stop, and no stop above is waiting.
spec fn is_due(trail: Trail, before: [Walker], after: [Walker], mule: Walker) -> Bool {
  mule.role is :mail(stop)
    and stop < trail.stops.size
    and mule.spot.lane is :main
    and mule.spot.column == trail.stops[stop]
    and is_last(before, after, mule)
    and leads_own_mules(before, after, carrier)
    and every other in before {
      if other.role is :mail(earlier) and earlier < stop { other.is_gone }
    }
}

pub spec fn mail_comes_off_just_when_due(trail: Trail, before: [Walker], after: [Walker]) -> Bool {
  after.size == before.size and every i in 0..before.size {
    if before[i].role is :mail(_) and not before[i].is_gone {
      after[i].is_gone == is_due(trail, before, after, after[i])
    }
  }
}

// The handler has brought their own mules to their own end, and has no mail left to deliver.
spec fn is_through(trail: Trail, before: [Walker], after: [Walker], handler: Id) -> Bool {
  handler < after.size
    and after[handler].spot.lane is :main
    and after[handler].spot.column == (if handler == carrier { trail.length - 1 } else { 0 })
    and leads_own_mules(before, after, handler)
    and if handler == carrier {
      every mule in after {
        if mule.role is :mail(_) { mule.is_gone }
      }
    }
}

pub spec fn string_leaves_just_when_through(
  trail: Trail,
  before: [Walker],
  after: [Walker],
  handler: Id,
) -> Bool {
  after.size == before.size and every i in 0..before.size {
    if before[i].role is :handler | :pack and not before[i].is_gone {
      after[i].is_gone == (before[i].owner == handler and is_through(trail, before, after, handler))
    }
  }
}

pub spec fn no_mail_is_due(trail: Trail, walkers: [Walker]) -> Bool {
  every mule in walkers { mule.is_gone or not is_due(trail, walkers, walkers, mule) }
}

pub spec fn nobody_is_through(trail: Trail, walkers: [Walker]) -> Bool {
  every walker in walkers {
    walker.is_gone or not is_through(trail, walkers, walkers, walker.owner)
  }
}

// Otherwise one move could make two mules due, one after the other.
pub spec fn stops_are_apart(stops: [Column]) -> Bool {
  every upper in stops {
    every lower in stops { lower != upper + 1 }
  }
}

// What some of the claims about a move take for granted, and so what every trail has to start with.
pub spec fn is_fit_to_play(trail: Trail, walkers: [Walker]) -> Bool {
  ledges_are_apart(trail.ledges)
    and stops_are_apart(trail.stops)
    and no_mail_is_due(trail, walkers)
    and nobody_is_through(trail, walkers)
    and every walker in walkers { not walker.is_gone }
}

pub spec fn is_on_ledge(walker: Walker, ledge: Ledge) -> Bool {
  not walker.is_gone and covers(ledge, walker.spot)
}
