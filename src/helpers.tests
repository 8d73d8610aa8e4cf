// Short ways to set up a canyon, move in it and look at it.
import ./canyon { Canyon, Command, Move }
import ./trail { Column, Lane, Ledge, Ramps, Spot, Trail }
import ./walker { Id, Lineup, Walker, carrier }

pub fn ledge(lane: Lane, first: Column, last: Column, ramps: Ramps = :both_ends) -> Ledge {
  Ledge { lane, first, last, ramps }
}

// Ten columns, with a ledge for two over columns 4 and 5, and stops at columns 6 and 8.
pub fn sample(mail: List<u8>, climbers: List<u8>, ramps: Ramps = :both_ends) -> Canyon {
  trail = Trail { length: 10, ledges: [ledge(:wall, 4, 5, ramps)], stops: [6, 8] }
  Canyon.new(trail, Lineup { mail, climbers })
}

pub fn command_for(key: Char) -> Command {
  match key {
    '<' => :walk(:uphill)
    '>' => :walk(:downhill)
    '^' => :turn(:wall)
    'v' => :turn(:drop)
    else => :untie(u8(key.to_digit(10) else panic("that isn't a command")))
  }
}

pub fn drive(edit canyon: Canyon, handler: Id, keys: Str) {
  for key in keys.chars { _ = canyon.play(Move { handler, command: command_for(key) }) }
}

fn letter(walker: Walker) -> Char {
  match walker.role {
    :handler => if walker.owner == carrier { 'M' } else { 'H' }
    :mail(stop) => Char('a' + stop)
    :pack => 'x'
  }
}

// Draws one lane, as in "a-M . . H-x". M is the carrier, H a climber and a dash a rope.
pub fn sketch(canyon: Canyon, lane: Lane = :main) -> Text {
  var text = ""
  for column in 0..canyon.trail.length {
    spot = Spot { lane, column }
    if canyon.walker_at(spot) is some(id) {
      text.push_char(letter(canyon.walkers[id]))
      text.add(if canyon.walkers[id].downhill_rope is none { " " } else { "-" })
    } else if canyon.trail.has_ground(spot) {
      text.add(". ")
    }
  }

  text.trim()
}
