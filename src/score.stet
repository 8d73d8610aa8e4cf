// What a solution costs. Fewer points are better.
import ./canyon { Action }

pub const points_per_knot = 5

pub data Score { steps: Int = 0, knots: Int = 0 }

pub fn Score.points(self) -> Int {
  claim result == @steps + 5 * @knots  // as README.md tells the player

  @steps + points_per_knot * @knots
}

pub fn Score.after(self, action: Action) -> Score {
  match action {
    :step(_, _, _) => Score { ..self, steps: @steps + 1 }
    :tie(_, _, _) => Score { ..self, knots: @knots + 1 }
    :untie(_, _, _) => self
  }
}

pub const max_stars = 3

// Par earns every star, and up to half as much again earns two.
pub fn Score.stars(self, par: Score) -> Int {
  if @points() <= par.points() {
    max_stars
  } else if 2 * @points() <= 3 * par.points() {
    2
  } else {
    1
  }
}

test "stars fall off with the distance from par" {
  par = Score { steps: 15, knots: 1 }
  expect [20, 21, 30, 31].map(steps => Score { steps }.stars(par)) == [3, 2, 2, 1]
}
