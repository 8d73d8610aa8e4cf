import ./generator { generate }
import ./helpers { drive, sample }
import ./level { Level }
import ./trail { Ramps, Spot }
import ./walker { Walker, carrier }

fn picture(canyon: Canyon, selected: Id) -> Text {
  var frame = Frame.new((width(canyon.trail), height))
  draw(edit frame, canyon, selected)
  frame.text()
}

test "a string on a ramp has its ropes numbered, and a loose mule grazes" {
  var canyon = sample([1, 0], [2], :uphill_end)
  drive(edit canyon, carrier, ">^")
  drive(edit canyon, 3, "2")
  expect picture(canyon, carrier).lines()[..10] == [
    "                              ▼",
    "                           1▗▄█▄▖",
    "                           ╭ ▞M▚",
    "                           │ ▐ ▌",
    "                           │▜█████▄█████▛",
    "                           │",
    "                 ▝▟▄2   ▝▟▄│                     ▗▄█▄▖  ▄▙▘",
    "              ▞█A██▘─▞█B██▘╯                      ▞R▚  ─▝██r█▚ ▟██r█▚",
    "               ▌▌▐▐   ▌▌▐▐                        ▐ ▌    ▌▌▐▐  ▘▌▌▐▐",
    "◀ Rim ▄██████▄██████▄██████▄██████▄██████▄Stop A▄██████▄Stop B▄River▶",
  ]
}

test "ropes to the wall and to the drop both show where they meet the trail side by side" {
  puzzle = generate(:toeholds, 10)
  var canyon = copy puzzle.start
  for move in puzzle.solution[..7] { _ = canyon.play(move) }

  // Rosa's mule is on the wall, and Mae's first is over the drop.
  text = picture(canyon, carrier).replace(rising_slope, " ").replace(falling_slope, " ")
  expect text.lines()[2..13].map(line => line.trim_end()) == [
    "                                                ╭▝██r█▚",
    "                                                │ ▌▌▐▐",
    "                            ▜████▛              │▜████▛",
    "                                                │  ▼",
    "                                      ▝▟▄ ▗▄█▄▖ │▗▄█▄▖",
    "                                   ▞█B██▘╮ ▞R▚  ╯ ▞M▚",
    "                                    ▌▌▐▐ │ ▐ ▌  ╭ ▐ ▌",
    "◀ Rim ▄██████▄██████▄██████▄██████▄Stop A│██████│Stop B▄██████▄River▶",
    "                                         │      │",
    "                                         2   ▝▟▄1",
    "                                         ╰▞█A██▘╯",
  ]
}

test "only the ramps that a ledge has are drawn" {
  ramps = each(Ramps.all)
  text = picture(sample([0], [1], ramps), carrier)
  expect text.contains(rising_slope) == (ramps != :downhill_end)
  expect text.contains(falling_slope) == (ramps != :uphill_end)
}

test "a stop is ticked off, and its mule is no longer drawn" {
  var canyon = sample([1, 0], [])
  drive(edit canyon, carrier, ">>>>>>")
  text = picture(canyon, carrier)
  expect text.contains(" A ✓") and text.contains("Stop B") and not text.contains("█A█")
}

fn expected_letter(walker: Walker, first_climber: Id) -> Char {
  is_rosas = walker.owner == first_climber
  match walker.role {
    :handler if walker.owner == carrier => 'M'
    :handler => if is_rosas { 'R' } else { 'T' }
    :pack => if is_rosas { 'r' } else { 't' }
    :mail(stop) => Char("ABC"[stop])
  }
}

// Returns the letters that are drawn in a spot.
fn letters_at(lines: [Str], spot: Spot) -> List<Char> {
  row = lines[rope_row(spot.lane)].pad_end(80).char_list()
  row[spot_width * Int(spot.column)..][..spot_width].filter(c => c is 'A'..='Z' | 'a'..='z')
}

test "all through each level's solution, everyone is drawn where they stand and nowhere else" {
  set_time_limit(120s)
  puzzle = generate(each(Level.all), 3)
  first_climber = puzzle.start.handlers()[1]
  var canyon = copy puzzle.start
  for move in puzzle.solution {
    _ = canyon.play(move)
    text = picture(canyon, move.handler)
    for lane in Lane.all {
      for column in 0..canyon.trail.length {
        spot = Spot { lane, column }
        standing = canyon.walkers.filter(walker => walker.stands_on(spot))
        expect letters_at(text.lines(), spot)
          == standing.map(walker => expected_letter(walker, first_climber))
      }
    }
  }
}
