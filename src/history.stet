// What a score's history holds. Each change to a score makes one revision and one event.
import json { Json }
import ./bars { Anchor }
import ./score { StaffNumber }
import ./spans { Span }

pub type Revision = Int where it >= 1

// Who did something and when, and the revision that it made.
pub data Stamp { revision: Revision, by: Text, at: Moment }

pub data Creation { bars: Int }

// In these two, `staves` is those that were raised or took the step, in ascending order. It's none
// if the correction has just one staff. A raising's `staff` is the lowest.
pub data Raising { correction: Text, staff: Int, staves: List<StaffNumber>? = none, bars: Span }
pub data Handling { correction: Text, staves: List<StaffNumber>? = none, note: Text? }

pub data Agreement { part: Int }

// Bars have the numbers that they had at the time.
pub type Change =
  | created(Creation)
  | raised(Raising)
  | resolved(Handling)
  | closed(Handling)
  | reopened(Handling)
  | bars_inserted(Span)
  | bars_deleted(Span)
  | agreed(Agreement)
  | released

pub Change is Json { tag = :member("type") }

// The id of the correction that it's about.
pub fn Change.correction(self) -> Text? {
  match self {
    :raised(raising) => raising.correction
    :resolved(handling) | :closed(handling) | :reopened(handling) => handling.correction
    :created(_) | :bars_inserted(_) | :bars_deleted(_) | :agreed(_) | :released => none
  }
}

pub fn Change.listed_staves(self) -> List<StaffNumber>? {
  match self {
    :raised(raising) => raising.staves
    :resolved(handling) | :closed(handling) | :reopened(handling) => handling.staves
    :created(_) | :bars_inserted(_) | :bars_deleted(_) | :agreed(_) | :released => none
  }
}

// Whether this staff of its correction was raised, or took its step.
pub fn Change.is_on(self, staff: StaffNumber) -> Bool {
  match self {
    :raised(raising) => raising.staves?.has(staff) else true
    :resolved(handling) | :closed(handling) | :reopened(handling) =>
      handling.staves?.has(staff) else true
    :created(_) | :bars_inserted(_) | :bars_deleted(_) | :agreed(_) | :released => false
  }
}

pub data Event {
  by: Text,
  at: Moment,
  change: Change,
  canceled_agreements: List<Int> = [],  // by part number
  seen: Revision? = none,               // the revision that its request named
  deleted_bars: Anchor? = none,         // for a deletion, unless it's older than this field
}

// Whether it deleted any of the anchor's bars. A deletion that didn't keep its bars may have.
pub spec fn Event.cuts(self, anchor: Anchor) -> Bool {
  if @change is not :bars_deleted(_) { return false }
  deleted = @deleted_bars else return true
  deleted.overlaps(anchor)
}
