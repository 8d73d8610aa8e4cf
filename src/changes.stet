// The five ways in which a position changes. Each says when it's safe, and Canyon has to prove
// that.
import ./rules
import ./soundness { is_sound }
import ./trail { Spot, Trail, Way }
import ./walker { Id, Walker }

// `end` is the farthest this way in the string of `head`.
pub spec fn is_end(walkers: [Walker], head: Id, way: Way, end: Id) -> Bool {
  end < walkers.size and walkers[end].is_in(head) and walkers[end].rope(way) is none
}

pub spec fn is_next(trail: Trail, from: Spot, way: Way, to: Spot) -> Bool {
  to.column == from.column + way.offset and trail.links(from, to)
}

pub spec fn can_step(trail: Trail, walkers: [Walker], end: Id, way: Way, to: Spot) -> Bool {
  end < walkers.size
    and is_end(walkers, walkers[end].head, way, end)
    and walkers[end].head < walkers.size
    and walkers[walkers[end].head].role is :handler
    and is_next(trail, walkers[end].spot, way, to)
    and every walker in walkers { not walker.stands_on(to) }
}

pub spec fn can_tie(trail: Trail, walkers: [Walker], end: Id, way: Way, mule: Id) -> Bool {
  end < walkers.size
    and mule < walkers.size
    and is_end(walkers, walkers[end].head, way, end)
    and is_end(walkers, walkers[mule].head, way.opposite(), mule)
    and is_next(trail, walkers[end].spot, way, walkers[mule].spot)
    and (walkers[end].role != :handler or walkers[end].rope(way.opposite()) is none)
    and every walker in walkers {
      walker.role != :handler or not walker.is_in(walkers[mule].head)
    }
}

pub spec fn can_untie(walkers: [Walker], end: Id, way: Way, mule: Id) -> Bool {
  end < walkers.size
    and not walkers[end].is_gone
    and walkers[end].rope(way) == some(mule)
    and walkers[end].head < walkers.size
    and not way.leads(walkers[end].spot.column, walkers[walkers[end].head].spot.column)
}

pub spec fn can_leave(walkers: [Walker], mule: Id) -> Bool {
  mule < walkers.size
    and not walkers[mule].is_gone
    and walkers[mule].head != mule
    and (walkers[mule].uphill_rope is none or walkers[mule].downhill_rope is none)
}

pub spec fn nobody_leaves(before: [Walker], after: [Walker]) -> Bool {
  after.size == before.size and every i in 0..before.size {
    after[i].role == before[i].role
      and after[i].owner == before[i].owner
      and after[i].is_gone == before[i].is_gone
  }
}

// Some may leave, but nobody takes a step or changes strings.
pub spec fn nobody_moves(before: [Walker], after: [Walker]) -> Bool {
  rules.nobody_is_replaced(before, after) and every i in 0..before.size {
    after[i].spot == before[i].spot
      and after[i].head == before[i].head
      and rules.is_rope(after, after[i].uphill_rope, before[i].uphill_rope)
      and rules.is_rope(after, after[i].downhill_rope, before[i].downhill_rope)
  }
}

// Each walker in the string takes the place of the one ahead, and the first takes `to`.
pub fn stepped(trail: Trail, walkers: [Walker], end: Id, way: Way, to: Spot) -> List<Walker> {
  proved require is_sound(trail, walkers), can_step(trail, walkers, end, way, to)
  claim is_sound(trail, result)
  claim nobody_leaves(walkers, result)
  claim rules.only_the_led_move(trail, walkers, result, walkers[end].head)
  claim rules.is_what_happened(trail, walkers, result, walkers[end].head, :step(end, way, to))

  walkers.map(walker => {
    if not walker.is_in(walkers[end].head) { return walker }
    Walker {
      ..walker,
      spot: if walker.rope(way) is some(ahead) { walkers[ahead].spot } else { to },
    }
  })
}

// The mule, and any that are roped to it, join the string.
pub fn tied(trail: Trail, walkers: [Walker], end: Id, way: Way, mule: Id) -> List<Walker> {
  proved require is_sound(trail, walkers), can_tie(trail, walkers, end, way, mule)
  claim is_sound(trail, result)
  claim nobody_leaves(walkers, result)
  claim rules.is_what_happened(trail, walkers, result, walkers[end].head, :tie(end, way, mule))

  var joined = walkers.map(walker => {
    if walker.is_in(walkers[mule].head) {
      Walker { ..walker, head: walkers[end].head }
    } else {
      walker
    }
  })

  joined[end].set_rope(way, mule)
  joined[mule].set_rope(way.opposite(), end)
  joined
}

// The mule, and any behind it, stay roped together as a string with no handler.
pub fn untied(trail: Trail, walkers: [Walker], end: Id, way: Way, mule: Id) -> List<Walker> {
  proved require is_sound(trail, walkers), can_untie(walkers, end, way, mule)
  claim is_sound(trail, result)
  claim nobody_leaves(walkers, result)
  claim rules.is_what_happened(trail, walkers, result, walkers[end].head, :untie(end, way, mule))

  kept = walkers[end]
  var parted = walkers.map(walker => {
    is_left = walker.is_in(kept.head) and way.leads(kept.spot.column, walker.spot.column)
    if is_left { Walker { ..walker, head: mule } } else { walker }
  })

  parted[end].set_rope(way, none)
  parted[mule].set_rope(way.opposite(), none)
  parted
}

// The last mule stays at the stop with its mail.
pub fn delivered(trail: Trail, walkers: [Walker], mule: Id) -> List<Walker> {
  proved require is_sound(trail, walkers), can_leave(walkers, mule)
  claim is_sound(trail, result)
  claim nobody_moves(walkers, result)
  claim every i in 0..walkers.size { result[i].is_gone == (walkers[i].is_gone or i == mule) }

  var rest = copy walkers
  if walkers[mule].uphill_rope is some(ahead) { rest[ahead].downhill_rope = none }
  if walkers[mule].downhill_rope is some(ahead) { rest[ahead].uphill_rope = none }
  rest[mule].is_gone = true
  rest
}

pub fn sent_home(trail: Trail, walkers: [Walker], handler: Id) -> List<Walker> {
  proved require is_sound(trail, walkers)
  claim is_sound(trail, result)
  claim nobody_moves(walkers, result)
  claim every i in 0..walkers.size {
    result[i].is_gone == (walkers[i].is_gone or walkers[i].head == handler)
  }

  walkers.map(walker => if walker.is_in(handler) {
    Walker { ..walker, is_gone: true }
  } else {
    walker
  })
}
