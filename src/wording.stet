// What the game says to the player.
import ./attempt { Attempt }
import ./canyon { Action, Canyon }
import ./game { Game }
import ./logbook { Logbook }
import ./page { Prompt }
import ./party { Party, letter_of, party_of, stop_letter }
import ./score { Score, max_stars, points_per_knot }
import ./walker { Id }

// Says in a word or two what a key would do.
pub fn action_label(canyon: Canyon, handler: Id, action: Action) -> Text {
  match action {
    :step(end, _, to) => {
      verb = if end != handler { "back" } else { "walk" }
      if to.lane == canyon.walkers[end].spot.lane { return verb }
      if to.lane is :main { "{verb} off ledge" } else { "{verb} onto ledge" }
    }
    :tie(_, _, mule) => "tie on {letter_of(canyon, mule)}"
    :untie(_, _, mule) => "untie {letter_of(canyon, mule)}"
  }
}

// Says what has just happened, or else what to do next.
pub fn status(game: Game) -> Text {
  if game.is_clear() { return verdict(game) }
  attempt = game.attempt
  notice = attempt.notice() else return goal(attempt.canyon)
  match notice {
    :refused(refusal) => refusal.message
    :delivered(stop) => "Delivered! Mule {stop_letter(stop)} stays at the stop for its oats."
    :went_home(handler) => "{party_of(attempt.canyon, handler).handler} is through, and heads home."
    :stuck => "There's no way through from here. Undo, or restart."
    :too_tangled => "This is too tangled for a hint. Undo some moves, and ask again."
  }
}

fn goal(canyon: Canyon) -> Text {
  if holdup(canyon) is some(reason) { return reason }
  for id in canyon.handlers() {
    if canyon.walkers[id].spot == canyon.home_of(id) and not canyon.is_whole(id) {
      return "{party_of(canyon, id).handler} will only leave with all of their own mules, and no others."
    }
  }

  if canyon.next_stop() is some(stop) {
    letter = stop_letter(stop)
    return "Bring mule {letter} to stop {letter}, last in {Party.mail.handler}'s string. Climbers head for the rim."
  }

  "The mail is off. Take each handler to their end, with just their own mules."
}

// Explains why a mule that stands at its stop is still there.
fn holdup(canyon: Canyon) -> Text? {
  mule = try canyon.walkers.first_where(walker => canyon.is_at_stop(walker))
  :mail(stop) = mule.role else panic("only a mail mule has a stop")
  reason: Text = match try canyon.holdup(mule, stop) {
    :earlier_stop => "the stops above it come first"
    :not_whole => "{Party.mail.handler} must lead all of her mules, and no others"
    :not_last => "mail only comes off the last mule"
  }

  "Mule {stop_letter(stop)} is at its stop, but {reason}."
}

pub fn banner(attempt: Attempt) -> Text {
  stars = attempt.score.stars(attempt.puzzle.par)
  "The mail got through! {" ★".repeat(stars)}{" ☆".repeat(max_stars - stars)}"
}

fn verdict(game: Game) -> Text {
  par = game.attempt.puzzle.par
  over = game.attempt.score.points() - par.points()
  help: Text = if game.hints == 0 { "" } else { " with {game.hints.with_noun("hint", "hints")}" }
  if over == 0 { return "Trail clear{help}. That's par, and can't be beaten!" }
  "Trail clear{help}, {over} over par. It can be done in {tally(par)}."
}

pub fn totals(logbook: Logbook) -> Text {
  (trails, stars) = (logbook.trails_cleared(), logbook.stars_unaided())
  "{trails.with_noun("trail", "trails")} cleared · {stars.with_noun("star", "stars")} unaided"
}

pub fn prompt(shown: Prompt) -> Text {
  match shown {
    :strike_off(trail) =>
      "Strike off level {trail.level.number()}, trail {trail.number}? y yes, any other key no"
    :cleared_trail_stays => "A cleared trail stays in the logbook."
  }
}

pub fn best(score: Score?, par: Score) -> Text {
  made = score else return "-"
  stars = made.stars(par)
  "{made.points()} {"★".repeat(stars)}{"☆".repeat(max_stars - stars)}"
}

fn tally(score: Score) -> Text {
  "{score.steps.with_noun("step", "steps")} and {score.knots.with_noun("knot", "knots")}"
}

pub fn rules() -> Text {
  """
    Mae takes the mail down to the river, and the others climb to the rim.
    Each handler has to arrive leading their own mules, and no others.

    Nobody can pass on the trail. A ledge is reached by its ramps.
    Untied mules stay put until a handler, any handler, ties them on.

    Stops are served in order. A mule is left at the stop with its letter
    if it's last in Mae's string, and she leads just her mules, all of them.

    A step costs 1 and a knot {points_per_knot}. Untying is free. Par is the best possible.

    ← →   walk or back the string, or tie on a loose mule that's in the way
    ↑ ↓   turn onto a ledge from the foot of its ramp, without doubling back
    1-9   untie the rope with that number
    Tab   next handler    u  undo       n    new trail
    h     hint            r  restart    + -  harder or easier level
    p     back to the trail that you last left, with its moves as they were
    l     logbook: the trails that you've played, and your best on each
    """
}
