// What's true of every position. It's checked at the start, and each move is proved to keep it.
import ./trail { Trail, Way }
import ./walker { Walker, carrier }

pub fn is_sound(trail: Trail, walkers: [Walker]) -> Bool {
  0 < walkers.size <= 256
    and walkers[carrier].role is :handler
    and all_have_ground(trail, walkers)
    and no_spot_is_shared(walkers)
    and strings_hold_their_heads(walkers)
    and handlers_lead(walkers)
    and no_string_doubles_back(walkers)
    and ropes_join_neighbors(trail, walkers, :uphill)
    and ropes_join_neighbors(trail, walkers, :downhill)
    and strings_end_with_their_ropes(walkers, :uphill)
    and strings_end_with_their_ropes(walkers, :downhill)
}

fn share_string(a: Walker, b: Walker) -> Bool { not a.is_gone and b.is_in(a.head) }

pub fn all_have_ground(trail: Trail, walkers: [Walker]) -> Bool {
  walkers.all(walker => walker.is_gone or trail.has_ground(walker.spot))
}

pub fn no_spot_is_shared(walkers: [Walker]) -> Bool {
  every i, a in walkers {
    every j, b in walkers { i == j or a.is_gone or b.is_gone or a.spot != b.spot }
  }
}

pub fn strings_hold_their_heads(walkers: [Walker]) -> Bool {
  walkers.all(walker => {
    walker.is_gone or (walker.head < walkers.size and share_string(walker, walkers[walker.head]))
  })
}

// A handler is the head of their string, and at one end of it.
pub fn handlers_lead(walkers: [Walker]) -> Bool {
  every id, walker in walkers {
    walker.role != :handler
      or (walker.head == id and (walker.uphill_rope is none or walker.downhill_rope is none))
  }
}

pub fn no_string_doubles_back(walkers: [Walker]) -> Bool {
  every i, a in walkers {
    every j, b in walkers {
      i == j or not share_string(a, b) or a.spot.column != b.spot.column
    }
  }
}

// A rope joins two walkers of one string who are a step apart.
pub fn ropes_join_neighbors(trail: Trail, walkers: [Walker], way: Way) -> Bool {
  every id, walker in walkers {
    if not walker.is_gone and walker.rope(way) is some(next) {
      next < walkers.size
        and share_string(walker, walkers[next])
        and walkers[next].spot.column == Int(walker.spot.column) + way.offset
        and trail.links(walker.spot, walkers[next].spot)
        and walkers[next].rope(way.opposite()) is some(back)
        and back == id
    } else {
      true
    }
  }
}

pub fn strings_end_with_their_ropes(walkers: [Walker], way: Way) -> Bool {
  walkers.all(end => {
    walkers.all(other => {
      end.rope(way) is not none
        or not (share_string(end, other) and way.leads(end.spot.column, other.spot.column))
    })
  })
}

// The mail is the carrier's, and no mule is left on the trail once its own handler has gone.
pub fn all_have_their_handlers(walkers: [Walker]) -> Bool {
  every id, walker in walkers {
    walker.owner < walkers.size
      and walkers[walker.owner].role is :handler
      and (walker.is_gone or not walkers[walker.owner].is_gone)
      and match walker.role {
        :handler => walker.owner == id
        :mail(_) => walker.owner == carrier
        :pack => walker.owner != carrier
      }
  }
}
