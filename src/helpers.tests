// Helpers that several test files share: canyons, then logbooks, then keys and screens.
import ./canyon { Canyon, Command, Move }
import ./entry { Entry }
import ./game { Game }
import ./generator { generate }
import ./logbook { Logbook, TrailId }
import ./puzzle { Puzzle }
import ./solver
import ./trail { Column, Lane, Ledge, Ramps, Spot, Trail }
import ./walker { Id, Lineup, Walker, carrier }

pub fn ledge(lane: Lane, first: Column, last: Column, ramps: Ramps = :both_ends) -> Ledge {
  Ledge { lane, first, last, ramps }
}

// Ten columns, with a ledge for two over columns 4 and 5, and stops at columns 6 and 8.
pub fn sample(mail: List<u8>, climbers: List<u8>, ramps: Ramps = :both_ends) -> Canyon {
  trail = Trail { length: 10, ledges: [ledge(:wall, 4, 5, ramps)], stops: [6, 8] }
  Canyon.new(trail, Lineup { mail, climbers })
}

pub fn puzzle_of(start: Canyon) -> Puzzle {
  :solved(moves) = solver.solve(start, 100_000) else panic("the sample has a solution")
  Puzzle.checked(start, moves) else panic("the solution clears the sample")
}

pub fn command_for(key: Char) -> Command {
  match key {
    '<' => :walk(:uphill)
    '>' => :walk(:downhill)
    '^' => :turn(:wall)
    'v' => :turn(:drop)
    else => :untie(u8(key.to_digit(10) else panic("that isn't a command")))
  }
}

pub fn drive(edit canyon: Canyon, handler: Id, keys: Str) {
  for key in keys.chars { _ = canyon.play(Move { handler, command: command_for(key) }) }
}

fn letter(walker: Walker) -> Char {
  match walker.role {
    :handler => if walker.owner == carrier { 'M' } else { 'H' }
    :mail(stop) => Char('a' + stop)
    :pack => 'x'
  }
}

// Draws one lane, as in "a-M . . H-x". M is the carrier, H a climber and a dash a rope.
pub fn sketch(canyon: Canyon, lane: Lane = :main) -> Text {
  var text = ""
  for column in 0..canyon.trail.length {
    spot = Spot { lane, column }
    if canyon.walker_at(spot) is some(id) {
      text.push_char(letter(canyon.walkers[id]))
      text.add(if canyon.walkers[id].downhill_rope is none { " " } else { "-" })
    } else if canyon.trail.has_ground(spot) {
      text.add(". ")
    }
  }

  text.trim()
}

pub const first_trail = TrailId { level: :meeting, number: 1 }

// A game on the first trail, which thirteen hints clear.
pub fn game_after(hints: Int) -> Game {
  var game = Game.new(generate(first_trail.level, first_trail.number))
  for _ in 0..hints { game.hint() }
  game
}

// It has just this entry, for the trail last shown.
pub fn logbook_with(entry: Entry, trail: TrailId = first_trail) -> Logbook {
  Logbook { entries: Map.of_pairs([(trail, entry)]), last_shown: trail }
}

pub fn logbook_after(hints: Int) -> Logbook { logbook_with(game_after(hints).entry()) }

// These clear the first trail with Score 13.
pub const par_keys = ">>>\t<v<<\t>>>><<"

// On level 2, trail 5, Mae goes home at the last of these, and Rosa can then never fetch her mule.
pub const stranding_keys = ">>>1>^\t<<<1\t<v1>\t<>^1\t<>>"
pub const no_way = "There's no way through from here. Undo, or restart."

// Tests write the arrow keys as < > ^ and v. This gives what a terminal would send for them.
pub fn with_arrows(keys: Str) -> Text {
  keys.replace("<", "\x1b[D").replace(">", "\x1b[C").replace("^", "\x1b[A").replace("v", "\x1b[B")
}

// Closes up runs of spaces, so that a row of the logbook is easy to write.
pub fn squeezed(line: Str) -> Text { line.words().list().join(" ") }
