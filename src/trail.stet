// The ground: a trail that is one mule wide, the ledges beside it and the mail stops along it.
import ./rules

// Columns count from the rim, on the left of the screen, down to the river.
pub type Column = i8

pub table Way | offset: Column {
  uphill      | -1
  downhill    | 1
}

pub fn Way.opposite(self) -> Way {
  if self is :uphill { :downhill } else { :uphill }
}

// Returns whether someone who walks this way from `from` has `column` still ahead of them.
pub fn Way.leads(self, from: Column, column: Column) -> Bool {
  if self is :uphill { column < from } else { column > from }
}

// `main` is the trail itself. Ledges are cut into the wall above it, or jut over the drop below.
pub type Lane = wall | main | drop

// Room for one mule or one handler.
pub data Spot { lane: Lane, column: Column }

// The ends of a ledge that have a ramp to the trail.
pub type Ramps = uphill_end | downhill_end | both_ends

pub data Ledge { lane: Lane, first: Column, last: Column, ramps: Ramps }
  where lane != :main and first <= last

pub fn Ledge.length(self) -> Int { Int(@last) - @first + 1 }

pub fn Ledge.has(self, spot: Spot) -> Bool { spot.lane == @lane and @first <= spot.column <= @last }

// A ramp joins the end of a ledge to the trail, one column beyond that end.
fn Ledge.has_ramp(self, top: Spot, foot: Spot) -> Bool {
  if not @has(top) or foot.lane != :main { return false }
  if foot.column < @first { return @ramps != :downhill_end }
  foot.column > @last and @ramps != :uphill_end
}

// `stops` has the column of each mail stop, from the top down.
pub data Trail { length: Column, ledges: List<Ledge>, stops: List<Column> }

pub fn Trail.has_ground(self, spot: Spot) -> Bool {
  claim result == rules.is_ground(self, spot)

  0 <= spot.column < @length and (spot.lane == :main or @ledges.any(ledge => ledge.has(spot)))
}

// Returns whether one step leads from one spot to the other.
pub fn Trail.links(self, from: Spot, to: Spot) -> Bool {
  claim result == rules.is_step(self, from, to)

  (Int(from.column) - to.column).abs() == 1
    and @has_ground(from)
    and @has_ground(to)
    and (from.lane == to.lane
      or @ledges.any(ledge => ledge.has_ramp(from, to) or ledge.has_ramp(to, from)))
}

fn Trail.step_into(self, from: Spot, way: Way, lane: Lane) -> Spot? {
  to = Spot { lane, column: from.column + way.offset }
  if @links(from, to) { to } else { none }
}

// Returns the next spot along a lane. From the end of a ledge, that's the foot of its ramp.
pub fn Trail.straight_on(self, from: Spot, way: Way) -> Spot? {
  claim every to: Spot {
    if rules.ledges_are_apart(@ledges)
        and rules.is_step_toward(self, from, way, to)
        and (to.lane == from.lane or from.lane != :main) {
      result == some(to)
    }
  }

  @step_into(from, way, from.lane) else @step_into(from, way, :main)
}

// Returns the spot on a ledge in this lane that a ramp leads to from the trail.
pub fn Trail.up_ramp(self, from: Spot, way: Way, lane: Lane) -> Spot? {
  claim every to: Spot {
    (result == some(to))
      == (from.lane is :main
        and lane != :main
        and to.lane == lane
        and rules.is_step_toward(self, from, way, to))
  }

  if from.lane == :main and lane != :main { @step_into(from, way, lane) } else { none }
}
