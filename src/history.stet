// What a score's history holds. Each change to a score makes one revision and one event.
import json { Json }
import ./spans { Span }

pub type Revision = Int where it >= 1

// Who did something and when, and the revision that it made.
pub data Stamp { revision: Revision, by: Text, at: Moment }

pub data Creation { bars: Int }
pub data Raising { correction: Text, staff: Int, bars: Span }

// Bars have the numbers that they had at the time.
pub type Change = created(Creation) | raised(Raising) | bars_inserted(Span) | bars_deleted(Span)

pub Change is Json { tag = :member("type") }

pub data Event { by: Text, at: Moment, change: Change }
