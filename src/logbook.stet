// The trails that the player has played and not struck off, and the one that they saw last.
import bytes { Bytes }
import ./entry { Entry }
import ./level { Level }

pub data TrailId { level: Level, number: u32 }

// After a level's last trail number comes its first.
pub fn TrailId.next(self) -> TrailId { TrailId { ..self, number: @number +% 1 } }

pub data Logbook {
  entries: Map<TrailId, Entry> = Map(),
  last_shown: TrailId? = none,
  // The hints taken on trails that are struck off, so that a later clear isn't called unaided.
  struck_hints: Map<TrailId, Int> = Map(),
}

pub Logbook is Bytes { is_saved = true }

claim every logbook: Logbook { bytes.try_decode<Logbook>(bytes.encode(logbook)) == logbook }

// Lists them by level and then by number.
pub fn Logbook.trails(self) -> List<TrailId> {
  @entries.keys().sorted_by(trail => (trail.level.number(), trail.number))
}

pub fn Logbook.trails_cleared(self) -> Int {
  @entries.count((_, entry) => entry.bests.overall is not none)
}

pub fn Logbook.stars_unaided(self) -> Int {
  @entries.map((_, entry) => entry.bests.unaided?.stars(entry.par) else 0).sum()
}

// How many hints have ever been taken on the trail, whether or not it has an entry.
pub fn Logbook.hints_on(self, trail: TrailId) -> Int {
  @entries.get(trail)?.hints else @struck_hints.get(trail) else 0
}

pub fn Logbook.enter(edit self, trail: TrailId, take entry: Entry) {
  claim every other: TrailId {
    other == trail or @hints_on(other) == (old self).hints_on(other)
  }

  @entries[trail] = entry
  @struck_hints.swap_remove(trail)
}

// The trail last shown and all that's held of any other trail are the same.
pub spec fn Logbook.differs_only_on(self, trail: TrailId, earlier: Logbook) -> Bool {
  @last_shown == earlier.last_shown and every other: TrailId {
    if other != trail {
      @entries.get(other) == earlier.entries.get(other)
        and @hints_on(other) == earlier.hints_on(other)
    }
  }
}

// Returns false, and does nothing, if the trail has a best or has no entry.
pub fn Logbook.strike_off(edit self, trail: TrailId) -> Bool {
  claim result
    == (old @entries.get(trail) is some(held)
      and held.bests.overall is none
      and held.bests.unaided is none)
  claim if result { not @entries.has(trail) } else { self == old self }
  claim @differs_only_on(trail, old self)
  claim @trails_cleared() == (old self).trails_cleared()
  claim @stars_unaided() == (old self).stars_unaided()

  entry = @entries.get(trail) else return false
  if entry.has_best() { return false }
  if entry.hints != 0 { @struck_hints[trail] = entry.hints }
  @entries.swap_remove(trail)
  true
}
