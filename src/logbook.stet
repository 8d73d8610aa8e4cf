// Every trail on which the player has made a move, and the one that they saw last.
import ./entry { Entry }
import ./level { Level }

pub data TrailId { level: Level, number: u32 }

pub data Logbook { entries: Map<TrailId, Entry> = Map(), last_shown: TrailId? = none }
