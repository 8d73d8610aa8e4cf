// Checks par on the levels with more than one climber. Apart, each script takes under a minute.
import /src/level { Level }
import ./par { try_to_beat_par }

fn main() {
  for level in Level.all {
    if level.climbers.size > 1 { try_to_beat_par(level) }
  }
}
