// Handlers and mules, and how they stand at the start of a trail.
import ./trail { Column, Spot, Way }

// A position in the list of walkers, which never changes its order.
pub type Id = u8

// The handler who takes the mail down. Every other handler climbs.
pub const carrier: Id = 0

// A mail mule names the stop that its mail is for. The climbers' mules carry plain packs.
pub type Role = handler | mail(stop: u8) | pack

pub data Walker {
  role: Role,
  // The handler who set out with this walker. A handler is their own.
  owner: Id,
  spot: Spot,
  // Walkers who are roped together have the same head. It's their handler if they have one, and
  // otherwise one of the mules.
  head: Id,
  // Who is at the other end of the rope on each side.
  uphill_rope: Id? = none,
  downhill_rope: Id? = none,
  // A walker who has been delivered or has gone home takes up no room.
  is_gone: Bool = false,
}

pub fn Walker.rope(self, way: Way) -> Id? {
  if way is :uphill { @uphill_rope } else { @downhill_rope }
}

pub fn Walker.set_rope(edit self, way: Way, other: Id?) {
  if way is :uphill { @uphill_rope = other } else { @downhill_rope = other }
}

pub fn Walker.is_in(self, head: Id) -> Bool { not @is_gone and @head == head }

pub fn Walker.stands_on(self, spot: Spot) -> Bool { not @is_gone and @spot == spot }

pub data Lineup {
  // The stop of each mail mule, from the one behind the carrier to the last.
  mail: List<u8>,
  // How many mules each climber leads, starting with the string nearest the river.
  climbers: List<u8>,
}

// The carrier's string begins at the rim, and the others nose to tail at the river.
pub fn Lineup.walkers(self, trail_length: Column) -> List<Walker> {
  var walkers = List<Walker>(), column = trail_length
  add_string(edit walkers, Column(@mail.size), :downhill, @mail.map(stop => Role.mail(stop)))
  for mule_count in @climbers {
    column -= Column(mule_count + 1)
    add_string(edit walkers, column, :uphill, List.filled(mule_count, Role.pack))
  }

  walkers
}

fn add_string(edit walkers: List<Walker>, front: Column, heading: Way, mules: [Role]) {
  handler = Id(walkers.size)
  var spot = Spot { lane: :main, column: front }
  walkers.push(Walker { role: :handler, owner: handler, spot, head: handler })
  for role in mules {
    mule = Id(walkers.size)
    spot.column -= heading.offset
    walkers.push(Walker { role, owner: handler, spot, head: handler })
    walkers[mule].set_rope(heading, mule - 1)
    walkers[mule - 1].set_rope(heading.opposite(), mule)
  }
}
