// Handlers and mules, and how they stand at the start of a trail.
import ./trail { Column, Spot, Way }

// A position in the list of walkers, which never changes its order.
pub type Id = u8

// The handler who takes the mail down. Every other handler climbs.
pub const carrier: Id = 0

// A mail mule names the stop that its mail is for. The climbers' mules carry plain packs.
pub type Role = handler | mail(stop: u8) | pack

pub data Walker {
  role: Role,
  // The handler who set out with this walker. A handler is their own.
  owner: Id,
  spot: Spot,
  // Walkers who are roped together have the same head. It's their handler if they have one, and
  // otherwise one of the mules.
  head: Id,
  // Who is at the other end of the rope on each side.
  uphill_rope: Id? = none,
  downhill_rope: Id? = none,
  // A walker who has been delivered or has gone home takes up no room.
  is_gone: Bool = false,
}

pub fn Walker.rope(self, way: Way) -> Id? {
  if way is :uphill { @uphill_rope } else { @downhill_rope }
}

pub fn Walker.set_rope(edit self, way: Way, other: Id?) {
  if way is :uphill { @uphill_rope = other } else { @downhill_rope = other }
}

pub fn Walker.is_in(self, head: Id) -> Bool { not @is_gone and @head == head }

pub fn Walker.stands_on(self, spot: Spot) -> Bool { not @is_gone and @spot == spot }

pub data Lineup {
  // The stop of each mail mule, from the one behind the carrier to the last.
  mail: List<u8>,
  // How many mules each climber leads, starting with the string nearest the river.
  climbers: List<u8>,
}

// Everyone is on the trail, with the mail mules between the carrier and the rim.
spec fn is_lined_up(walkers: [Walker], mail_count: Int) -> Bool {
  walkers.size > mail_count and every id, walker in walkers {
    not walker.is_gone
      and walker.spot.lane is :main
      and if id <= mail_count {
        walker.owner == carrier and walker.spot.column == mail_count - id
      } else {
        walker.owner != carrier
      }
  }
}

// The carrier's string begins at the rim, and the others nose to tail at the river.
pub fn Lineup.walkers(self, trail_length: Column) -> List<Walker> {
  claim is_lined_up(result, @mail.size)

  var walkers = List<Walker>(), column = trail_length
  add_string(edit walkers, Column(@mail.size), :downhill, @mail.map(stop => Role.mail(stop)))
  for mule_count in @climbers {
    column -= Column(mule_count + 1)
    add_string(edit walkers, column, :uphill, List.filled(mule_count, Role.pack))
  }

  walkers
}

spec fn ends_with_string(walkers: [Walker], handler: Size, front: Column, heading: Way) -> Bool {
  every id in handler..walkers.size {
    not walkers[id].is_gone
      and walkers[id].owner == handler
      and walkers[id].spot.lane is :main
      and walkers[id].spot.column == front - (id - handler) * heading.offset
  }
}

fn add_string(edit walkers: List<Walker>, front: Column, heading: Way, mules: [Role]) {
  spec first = (old walkers).size
  claim walkers.size == first + 1 + mules.size and walkers[..first] == old walkers
  claim ends_with_string(walkers, first, front, heading)

  handler = Id(walkers.size)
  var spot = Spot { lane: :main, column: front }
  walkers.push(Walker { role: :handler, owner: handler, spot, head: handler })
  for role in mules {
    invariant walkers.size > first and spot == walkers[walkers.size - 1].spot

    mule = Id(walkers.size)
    spot.column -= heading.offset
    walkers.push(Walker { role, owner: handler, spot, head: handler })
    walkers[mule].set_rope(heading, mule - 1)
    walkers[mule - 1].set_rope(heading.opposite(), mule)
  }
}
