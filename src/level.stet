// The kinds of trail, from the easiest to the hardest.
import ./trail { Column }

// `ledges` has the length of each ledge, `mail` the number of mail mules, and `climbers` the number
// of mules in each climbing string. `knots` has the fewest and the most that a best solution ties.
pub table Level | title: Str | length: Column | ledges: [Int] | mail: Int | climbers: [u8]
    | knots: (Int, Int) {
  meeting  | "First Meeting"  | 9  | [2]       | 1 | [2]    | (0, 0)
  squeeze  | "Tight Squeeze"  | 9  | [1, 1]    | 1 | [1]    | (1, 2)
  strings  | "Long Strings"   | 10 | [2]       | 2 | [2]    | (1, 2)
  toeholds | "Toeholds"       | 10 | [1, 1, 1] | 2 | [1]    | (2, 3)
  market   | "Market Day"     | 10 | [2, 1]    | 2 | [1, 1] | (2, 4)
  sorting  | "Sorting Office" | 10 | [2, 1]    | 3 | [1]    | (3, 6)
  knotty   | "Knot Gulch"     | 9  | [1, 1, 1] | 2 | [1]    | (4, 9)
}

pub fn Level.number(self) -> Int { Int(self) + 1 }

pub fn Level.numbered(number: Int) -> Level? {
  Level.all.first_where(level => level.number() == number)
}
