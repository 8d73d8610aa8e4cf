// Every trail on which the player has made a move, and the one that they saw last.
import bytes { Bytes }
import ./entry { Entry }
import ./level { Level }

pub data TrailId { level: Level, number: u32 }

pub data Logbook { entries: Map<TrailId, Entry> = Map(), last_shown: TrailId? = none }
pub Logbook is Bytes { is_saved = true }

claim every logbook: Logbook { bytes.try_decode<Logbook>(bytes.encode(logbook)) == logbook }

// Lists them by level and then by number.
pub fn Logbook.trails(self) -> List<TrailId> {
  @entries.keys().sorted_by(trail => (trail.level.number(), trail.number))
}

pub fn Logbook.trails_cleared(self) -> Int {
  @entries.count((_, entry) => entry.bests.overall is not none)
}

pub fn Logbook.stars_unaided(self) -> Int {
  @entries.filter_map((_, entry) => entry.bests.unaided?.stars(entry.par)).sum()
}
