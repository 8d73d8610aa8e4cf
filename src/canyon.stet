// Where everyone stands, and the moves that change it. Only this module can move anyone.
import ./trail { Lane, Spot, Trail, Way }
import ./walker { Id, Lineup, Walker }

pub type Canyon { pub readonly trail: Frozen<Trail>, pub readonly walkers: List<Walker> }

pub fn Canyon.new(take trail: Trail, lineup: Lineup) -> Canyon {
  walkers = lineup.walkers(trail.length)
  Canyon { trail: Frozen.of(trail), walkers }
}

// What a handler is told to do. Each is one key, so any list of moves can be played by hand.
pub type Command =
  // Lead or back the string one step.
  | walk(Way)
  // Turn onto a ledge in this lane, with whichever end of the string is at its ramp.
  | turn(Lane)

pub data Move { handler: Id, command: Command }

// What a move comes to. `end` is the walker at the end of the string that goes first.
pub type Action = step(end: Id, way: Way, to: Spot)

pub table Refusal | message: Str {
  no_handler      | "Mules don't move without a handler."
  no_ground       | "There's no more ground that way."
  no_ramp         | "To take a ledge, bring an end of the string to the foot of its ramp."
  blocked         | "Someone is in the way, and there's no room to pass."
}

pub fn Canyon.walker_at(self, spot: Spot) -> Id? {
  Id(try @walkers.find_where(walker => walker.stands_on(spot)))
}

pub fn Canyon.has_handler(self, id: Id) -> Bool {
  @walkers.get(id) is some(walker) and walker.role is :handler and not walker.is_gone
}

// Returns the walker who is farthest this way, in the string that `member` is in.
fn Canyon.end_of(self, member: Id, way: Way) -> Id {
  var end = member
  while @walkers[end].rope(way) is some(next) { end = next }
  end
}

// Works out what a move would do, without making it.
pub fn Canyon.action_for(self, move: Move) -> Action {
  if not @has_handler(move.handler) { fail Refusal.no_handler }
  match move.command {
    :walk(way) => {
      end = @end_of(move.handler, way)
      to = @trail.straight_on(@walkers[end].spot, way) else fail Refusal.no_ground
      @advance(end, way, to)
    }
    :turn(lane) => {
      for way in Way.all {
        end = @end_of(move.handler, way)
        if @trail.up_ramp(@walkers[end].spot, way, lane) is some(to) {
          return @advance(end, way, to)
        }
      }

      fail Refusal.no_ramp
    }
  }
}

fn Canyon.advance(self, end: Id, way: Way, to: Spot) -> Action {
  if @walker_at(to) is not none { fail Refusal.blocked }
  :step(end, way, to)
}

pub fn Canyon.play(edit self, move: Move) -> Action {
  action = @action_for(move)
  @walkers = match action {
    :step(_, way, to) => stepped(@walkers, move.handler, way, to)
  }

  action
}

// Each walker in the string takes the place of the one ahead, and the first takes `to`.
fn stepped(walkers: [Walker], handler: Id, way: Way, to: Spot) -> List<Walker> {
  walkers.map(walker => {
    if not walker.is_in(handler) { return walker }
    Walker {
      ..walker,
      spot: if walker.rope(way) is some(ahead) { walkers[ahead].spot } else { to },
    }
  })
}
