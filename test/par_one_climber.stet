// Checks par on the levels with one climber.
import /src/level { Level }
import ./par { try_to_beat_par }

fn main() {
  for level in Level.all {
    if level.climbers.size == 1 { try_to_beat_par(level) }
  }
}
