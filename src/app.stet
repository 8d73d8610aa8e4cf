// All that the screen shows: the tour, the logbook that's kept in step with it, and the open page.
import ./entry { Entry }
import ./logbook { Logbook, TrailId }
import ./page { Page }
import ./solver
import ./tour { EntryDoesNotFit, Tour }

pub type App {
  pub tour: Tour,
  pub page: Page = :trail,
  pub readonly logbook: Frozen<Logbook>,
  // An entry didn't fit its trail, so the logbook mustn't be saved.
  has_found_damage: Bool = false,
  has_changed_logbook: Bool = false,
}

// What there is to tell the saver.
pub type Handover = unchanged | changed(Frozen<Logbook>) | damaged

pub fn App.new(first_trail: TrailId, take logbook: Logbook = Logbook {}) -> App {
  App { tour: Tour.new(first_trail), logbook: Frozen.of(logbook) }
}

// No trail's game has been lost or changed, in the tour or in the logbook.
pub spec fn App.keeps_every_game(self, earlier: App) -> Bool {
  @logbook == earlier.logbook and @tour.keeps_every_game(earlier.tour)
}

// Every other trail has the game and the entry that it had, and the player hasn't gone anywhere.
pub spec fn App.differs_only_on(self, trail: TrailId, earlier: App) -> Bool {
  @logbook.differs_only_on(trail, earlier.logbook.value)
    and @tour.differs_only_on(trail, earlier.tour)
}

// Takes one turn at finding the current trail.
pub fn App.scout_on(edit self) {
  proved require @tour.game() is none
  spec here = (old @tour).here
  claim @keeps_every_game(old self)

  // A trail that's in the logbook is never begun afresh, unless the logbook is no longer saved.
  claim if @tour.game_on(here) is some(game) and @logbook.entries.get(here) is some(entry) {
    @has_found_damage or (game.hints == entry.hints and game.bests == entry.bests)
  }

  // One that was struck off starts with no moves, but with the hints that were taken on it.
  claim if @tour.game_on(here) is some(game) and not @logbook.entries.has(here) {
    game.is_fresh() and game.hints == (@logbook.struck_hints.get(here) else 0)
  }

  @tour.scout_on(@logbook.value) catch EntryDoesNotFit(_) { @has_found_damage = true }
}

// The trail on the screen has its game's entry, from its first move on. Any other stays as it is.
spec fn App.entry_due(self, trail: TrailId) -> Entry? {
  held = @logbook.entries.get(trail)
  game = @tour.game() else return held
  if trail == @tour.here and (held is not none or game.attempt.moves.size > 0) {
    game.entry()
  } else {
    held
  }
}

// Brings the logbook up to date with the trail on the screen. Call this after every event.
pub fn App.update_logbook(edit self) {
  claim solver.solve never called
  claim @tour == old @tour
  claim every trail: TrailId { @logbook.entries.get(trail) == (old self).entry_due(trail) }
  claim every trail: TrailId {
    @logbook.entries.has(trail) or @logbook.hints_on(trail) == (old @logbook).hints_on(trail)
  }

  game = @tour.game() else return
  (here, entry) = (@tour.here, game.entry())
  is_stale = if @logbook.entries.get(here) is some(held) {
    held != entry
  } else {
    not game.attempt.moves.is_empty()
  }

  if not is_stale and @logbook.last_shown == here { return }
  var logbook = copy @logbook.value
  logbook.last_shown = here
  if is_stale { logbook.enter(here, entry) }
  (@logbook, @has_changed_logbook) = (Frozen.of(logbook), true)
}

// Says what has become of the logbook since the last call.
pub fn App.take_handover(edit self) -> Handover {
  claim (result is :damaged) == @has_found_damage

  if @has_found_damage { return :damaged }
  if replace(edit @has_changed_logbook, false) { :changed(@logbook) } else { :unchanged }
}

pub fn App.open_logbook(edit self) {
  @page = :logbook(row: @logbook.trails().find(@tour.here) else 0, prompt: none)
}

pub fn App.ask_to_strike_off(edit self, trail: TrailId) {
  claim @keeps_every_game(old self)

  :logbook(_, prompt) = edit @page else panic("only the logbook's page asks")
  prompt = if @logbook.entries[trail].has_best() {
    :cleared_trail_stays
  } else {
    :strike_off(trail)
  }
}

// Takes the prompt away. A yes to a question strikes off the trail that it named.
pub fn App.answer(edit self, is_yes: Bool) {
  :logbook(_, prompt) = edit @page else return
  if prompt.take() is :strike_off(trail) and is_yes { @strike_off(trail) }
}

fn App.strike_off(edit self, trail: TrailId) {
  claim if (old @logbook).entries.get(trail) is some(held) and not @logbook.entries.has(trail) {
    (@tour.game_on(trail)?.is_fresh() else true)
      and (held.hints == 0 or @logbook.struck_hints.get(trail) == held.hints)
  }

  // It can't lose a best, or pass off a later clear as unaided.
  claim if (old @tour).game_on(trail) is some(was) {
    @tour.game_on(trail) is some(game) and game.bests == was.bests and game.hints == was.hints
  }

  var logbook = copy @logbook.value
  if not logbook.strike_off(trail) { return }
  (@logbook, @has_changed_logbook) = (Frozen.of(logbook), true)
  @tour.strike_off(trail)
}
