// The rules of the trail, as claims about everyone before and after one move. They're written from
// the spec's words and don't call the code that makes a move, so that one slip can't change both.
import ./trail { Ledge, Trail }
import ./walker { Id, Walker, carrier }

pub spec fn nobody_is_replaced(before: [Walker], after: [Walker]) -> Bool {
  after.size == before.size and every i in 0..before.size {
    after[i].role == before[i].role
      and after[i].owner == before[i].owner
      and if before[i].is_gone { after[i].is_gone }
  }
}

spec fn keeps_to_trail(before: Walker, after: Walker) -> Bool {
  not before.is_gone and before.spot.lane is :main and after.spot.lane is :main
}

pub spec fn nobody_passes(before: [Walker], after: [Walker]) -> Bool {
  after.size == before.size and every i in 0..before.size {
    every j in 0..before.size {
      if keeps_to_trail(before[i], after[i])
          and keeps_to_trail(before[j], after[j])
          and before[i].spot.column < before[j].spot.column {
        after[i].spot.column < after[j].spot.column
      }
    }
  }
}

// Whoever moves takes one step, in the string of a handler who steps the same way.
pub spec fn only_the_led_move(
  trail: Trail,
  before: [Walker],
  after: [Walker],
  handler: Id,
) -> Bool {
  after.size == before.size and every i in 0..before.size {
    if after[i].spot != before[i].spot {
      handler < before.size
        and before[handler].role is :handler
        and not before[handler].is_gone
        and before[i].head == handler
        and trail.links(before[i].spot, after[i].spot)
        and (after[i].spot.column - before[i].spot.column).abs() == 1
        and after[i].spot.column - before[i].spot.column
          == after[handler].spot.column - before[handler].spot.column
    }
  }
}

// The mule is in the carrier's string, and the rest of that string is between the two of them.
pub spec fn is_last(before: [Walker], after: [Walker], mule: Walker) -> Bool {
  after.size == before.size and mule.head == carrier and every j in 0..before.size {
    if not before[j].is_gone and after[j].head == carrier {
      mule.spot.column <= after[j].spot.column <= after[carrier].spot.column
        or after[carrier].spot.column <= after[j].spot.column <= mule.spot.column
    }
  }
}

// A mail mule leaves the trail only at its own stop, and only from the tail of the carrier's
// string.
pub spec fn only_the_last_is_delivered(trail: Trail, before: [Walker], after: [Walker]) -> Bool {
  after.size == before.size and every i in 0..before.size {
    if before[i].role is :mail(stop) and not before[i].is_gone and after[i].is_gone {
      stop < trail.stops.size
        and after[i].spot.lane is :main
        and after[i].spot.column == trail.stops[stop]
        and is_last(before, after, after[i])
    }
  }
}

// Anyone else leaves only in their own handler's string, with that handler at the right end.
pub spec fn others_leave_by_their_end(trail: Trail, before: [Walker], after: [Walker]) -> Bool {
  after.size == before.size and every i in 0..before.size {
    if before[i].role is :handler | :pack and not before[i].is_gone and after[i].is_gone {
      owner = before[i].owner
      owner < after.size
        and after[i].head == owner
        and after[owner].is_gone
        and after[owner].spot.column == if owner == carrier { trail.length - 1 } else { 0 }
    }
  }
}

pub spec fn is_on_ledge(walker: Walker, ledge: Ledge) -> Bool {
  not walker.is_gone
    and walker.spot.lane == ledge.lane
    and ledge.first <= walker.spot.column <= ledge.last
}
