// The screen says that par can't be beaten. This tries to beat it, on real trails of every level.
// Scripts call it, because the plain search is too slow for a test, which isn't optimized.
import /src/generator { generate }
import /src/level { Level }
import ./plain_search { fewest_points }

// These keep each level to a few seconds. With two climbers, other trails can take over a minute.
fn trails_to_try(level: Level) -> List<Int> {
  match level {
    :meeting | :squeeze => List.filled_by(20, index => index + 1)
    :strings | :toeholds | :sorting | :knotty => [1, 2, 3]
    :market => [9, 12, 16]
  }
}

pub fn try_to_beat_par(level: Level) {
  for number in trails_to_try(level) {
    puzzle = generate(level, number)
    par = puzzle.par.points()
    fewest = fewest_points(puzzle.start) else panic("a puzzle has a solution")
    if fewest != par {
      panic("level {level.number()}, trail {number} has a par of {par}, but takes {fewest}")
    }
  }
}
