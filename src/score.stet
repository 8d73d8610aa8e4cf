// What a solution costs. Fewer points are better.
import ./canyon { Action }

pub const points_per_knot = 5

pub data Score { steps: Int = 0, knots: Int = 0 }

pub fn Score.points(self) -> Int { @steps + points_per_knot * @knots }

pub fn Score.after(self, action: Action) -> Score {
  match action {
    :step(_, _, _) => Score { ..self, steps: @steps + 1 }
    :tie(_, _, _) => Score { ..self, knots: @knots + 1 }
    :untie(_, _, _) => self
  }
}
