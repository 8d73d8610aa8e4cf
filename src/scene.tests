import /test/plain_search { survey }
import ./generator { generate }
import ./helpers { drive, ledge, sample }
import ./level { Level }
import ./trail { Column, Ramps, Spot }
import ./walker { Lineup, Walker, carrier }

fn picture(canyon: Canyon, selected: Id) -> Text {
  var frame = Frame.new((width(canyon.trail), height))
  draw(edit frame, canyon, selected)
  frame.text()
}

test "a string on a ramp has its ropes numbered, and a loose mule grazes" {
  var canyon = sample([1, 0], [2], :uphill_end)
  drive(edit canyon, carrier, ">^")
  drive(edit canyon, 3, "2")
  expect picture(canyon, carrier).lines()[..10] == [
    "                              ▼",
    "                           1▗▄█▄▖",
    "                           ╭ ▞M▚",
    "                           │ ▐ ▌",
    "                           │▜█████▄█████▛",
    "                           │",
    "                 ▝▟▄2   ▝▟▄│                     ▗▄█▄▖  ▄▙▘",
    "              ▞█A██▘─▞█B██▘╯                      ▞R▚  ─▝██r█▚ ▟██r█▚",
    "               ▌▌▐▐   ▌▌▐▐                        ▐ ▌    ▌▌▐▐  ▘▌▌▐▐",
    "◀ Rim ▄██████▄██████▄██████▄██████▄██████▄Stop A▄██████▄Stop B▄River▶",
  ]
}

test "ropes to the wall and to the drop both show where they meet the trail side by side" {
  puzzle = generate(:toeholds, 10)
  var canyon = copy puzzle.start
  for move in puzzle.solution[..7] { _ = canyon.play(move) }

  // Rosa's mule is on the wall, and Mae's first is over the drop.
  text = picture(canyon, carrier).replace(rising_slope, " ").replace(falling_slope, " ")
  expect text.lines()[2..13].map(line => line.trim_end()) == [
    "                                                ╭▝██r█▚",
    "                                                │ ▌▌▐▐",
    "                            ▜████▛              │▜████▛",
    "                                                │  ▼",
    "                                      ▝▟▄ ▗▄█▄▖ │▗▄█▄▖",
    "                                   ▞█B██▘╮ ▞R▚  ╯ ▞M▚",
    "                                    ▌▌▐▐ │ ▐ ▌  ╭ ▐ ▌",
    "◀ Rim ▄██████▄██████▄██████▄██████▄Stop A│██████│Stop B▄██████▄River▶",
    "                                         │      │",
    "                                         2   ▝▟▄1",
    "                                         ╰▞█A██▘╯",
  ]
}

test "only the ramps that a ledge has are drawn" {
  ramps = each(Ramps.all)
  text = picture(sample([0], [1], ramps), carrier)
  expect text.contains(rising_slope) == (ramps != :downhill_end)
  expect text.contains(falling_slope) == (ramps != :uphill_end)
}

test "a stop is ticked off, and its mule is no longer drawn" {
  var canyon = sample([1, 0], [])
  drive(edit canyon, carrier, ">>>>>>")
  text = picture(canyon, carrier)
  expect text.contains(" A ✓") and text.contains("Stop B") and not text.contains("█A█")
}

fn expected_letter(walker: Walker, first_climber: Id) -> Char {
  is_rosas = walker.owner == first_climber
  match walker.role {
    :handler if walker.owner == carrier => 'M'
    :handler => if is_rosas { 'R' } else { 'T' }
    :pack => if is_rosas { 'r' } else { 't' }
    :mail(stop) => Char("ABC"[stop])
  }
}

// Returns the letters that are drawn in a spot.
fn letters_at(lines: [Str], spot: Spot) -> List<Char> {
  row = lines[rope_row(spot.lane)].pad_end(80).char_list()
  row[spot_width * Int(spot.column)..][..spot_width].filter(c => c is 'A'..='Z' | 'a'..='z')
}

test "all through each level's solution, everyone is drawn where they stand and nowhere else" {
  set_time_limit(120s)
  puzzle = generate(each(Level.all), 3)
  first_climber = puzzle.start.handlers()[1]
  var canyon = copy puzzle.start
  for move in puzzle.solution {
    _ = canyon.play(move)
    text = picture(canyon, move.handler)
    for lane in Lane.all {
      for column in 0..canyon.trail.length {
        spot = Spot { lane, column }
        standing = canyon.walkers.filter(walker => walker.stands_on(spot))
        expect letters_at(text.lines(), spot)
          == standing.map(walker => expected_letter(walker, first_climber))
      }
    }
  }
}

// A rope as a player sees it, from its uphill end to its downhill end.
type Rope { from: Spot, to: Spot, number: Int? }

// Follows a rope by eye along the gap between two columns, and returns the row where it ends.
fn far_end(gap: [Char], start: Int) -> Int? {
  if gap[start] == '─' { return start }
  (direction, corner) = if gap[start] == '╮' { (1, '╰') } else { (-1, '╭') }
  var row = start + direction
  while gap[row] is '│' | '1'..='9' { row += direction }
  if gap[row] == corner { row } else { none }
}

// A rope's number is on it, or just above it.
fn number_by(gap: [Char], start: Int, end: Int) -> Int? {
  digit = try gap[min(start, end) - 1..max(start, end)].first_where(mark => mark.is_digit())
  Int(try digit.to_digit(10))
}

fn ropes_seen(text: Str, trail: Trail) -> Set<Rope> {
  lines = text.lines().map(line => line.pad_end(80).char_list())
  var ropes = Set<Rope>()
  for column in 0..trail.length - 1 {
    gap = lines.map(line => line[spot_width * Int(column) + figure_width])
    for start, mark in gap {
      if mark is not '─' | '╮' | '╯' { continue }
      end = far_end(gap, start) else continue
      _ = ropes.add(Rope {
        from: Spot { lane: Lane.all[start / lane_height], column },
        to: Spot { lane: Lane.all[end / lane_height], column: column + 1 },
        number: number_by(gap, start, end),
      })
    }
  }

  ropes
}

fn ropes_tied(canyon: Canyon, selected: Id) -> Set<Rope> {
  handler = canyon.walkers[selected].spot
  Set.of(canyon.walkers.filter_map(walker => {
    if walker.is_gone { return none }
    (from, to) = (walker.spot, canyon.walkers[try walker.downhill_rope].spot)
    places = max((Int(from.column) - handler.column).abs(), (Int(to.column) - handler.column).abs())
    Rope { from, to, number: if walker.head == selected { places } else { none } }
  }))
}

test "in every position, each rope can be followed from end to end, and has its own number" {
  set_time_limit(120s)
  (wall, drop) = (Column(each(2, 3)), Column(each(2, 3)))
  ledges = [ledge(:wall, wall, wall), ledge(:drop, drop, drop)]
  start = Canyon.new(Trail { length: 6, ledges, stops: [4] }, Lineup { mail: [0], climbers: [1] })
  for position in survey(start) {
    canyon = position.canyon
    for selected in canyon.handlers() {
      expect ropes_seen(picture(canyon, selected), canyon.trail) == ropes_tied(canyon, selected)
    }
  }
}
