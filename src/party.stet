// How the handlers and their mules are told apart, by name and letter as well as by color.
import extra/tui { Color }
import ./canyon { Canyon }
import ./walker { Id }

pub table Party  | handler: Str | color: Color {
  mail           | "Mae"        | :numbered(220)
  first_climber  | "Rosa"       | :numbered(80)
  second_climber | "Tom"        | :numbered(176)
}

pub fn party_of(canyon: Canyon, id: Id) -> Party {
  earlier = canyon.walkers[..canyon.walkers[id].owner]
  Party.all[earlier.count(walker => walker.role is :handler)]
}

pub fn stop_letter(stop: u8) -> Char { Char('A' + stop) }

// A mail mule wears its stop's letter, and any other mule its handler's initial.
pub fn letter_of(canyon: Canyon, id: Id) -> Char {
  initial = Char(party_of(canyon, id).handler[0])
  match canyon.walkers[id].role {
    :handler => initial
    :mail(stop) => stop_letter(stop)
    :pack => initial.lower_ascii()
  }
}
