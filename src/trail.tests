fn at(lane: Lane, column: Column) -> Spot { Spot { lane, column } }

fn with_ledge(ramps: Ramps) -> Trail {
  Trail { length: 8, ledges: [Ledge { lane: :wall, first: 3, last: 4, ramps }], stops: [] }
}

test "there is ground on the trail and on its ledges, and nowhere else" {
  trail = with_ledge(:both_ends)
  column = Column(each(-1..10))
  expect trail.has_ground(at(:main, column)) == (0 <= column <= 7)
  expect trail.has_ground(at(:wall, column)) == (column == 3 or column == 4)
  expect not trail.has_ground(at(:drop, column))
  expect trail.ledges[0].length() == 2
}

test "a ledge is reached only by its ramps" {
  ramps = each(Ramps.all)
  trail = with_ledge(ramps)
  expect trail.links(at(:main, 2), at(:wall, 3)) == (ramps is :uphill_end | :both_ends)
  expect trail.links(at(:main, 5), at(:wall, 4)) == (ramps is :downhill_end | :both_ends)
  expect trail.links(at(:wall, 3), at(:wall, 4))
  expect not trail.links(at(:main, 3), at(:wall, 3))
  expect not trail.links(at(:main, 3), at(:wall, 4))
}

test "every step can be walked both ways" (trail: Trail, from: Spot, to: Spot) {
  expect trail.links(from, to) == trail.links(to, from)
}
