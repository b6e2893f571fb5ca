// What a score's history holds. Each change to a score makes one revision and one event.
import ./bars { Anchor }
import ./score { StaffNumber }
import ./spans { Span }

pub type Revision = Int where it >= 1

// Who did something and when, and the revision that it made.
pub data Stamp { revision: Revision, by: Text, at: Moment }

pub data Creation { bars: Int }

// In these two, `staves` is those that were raised or took the step, in ascending order. It's none
// if the correction had just one staff at the time (`Correction.listing`), so read it by
// `Change.is_on`. A raising's `staff` is the lowest.
pub data Raising { correction: Text, staff: Int, staves: List<StaffNumber>? = none, bars: Span }
pub data Handling { correction: Text, staves: List<StaffNumber>? = none, note: Text? }

// Its `staves` is those that were added, in ascending order.
pub data Extension { correction: Text, staves: List<StaffNumber>, note: Text? }

pub data Agreement { part: Int }

// Bars have the numbers that they had at the time.
pub type Change =
  | created(Creation)
  | raised(Raising)
  | resolved(Handling)
  | closed(Handling)
  | reopened(Handling)
  | bars_inserted(Span)
  | bars_deleted(Span)
  | agreed(Agreement)
  | released
  | extended(Extension)

// The id of the correction that it's about.
pub fn Change.correction(self) -> Text? {
  match self {
    :raised(raising) => raising.correction
    :extended(extension) => extension.correction
    :resolved(handling) | :closed(handling) | :reopened(handling) => handling.correction
    :created(_) | :bars_inserted(_) | :bars_deleted(_) | :agreed(_) | :released => none
  }
}

// The list as it's saved. To know which staves the event is on, ask `is_on`.
pub fn Change.listed_staves(self) -> [StaffNumber]? {
  match self {
    :raised(raising) => try raising.staves
    :extended(extension) => extension.staves
    :resolved(handling) | :closed(handling) | :reopened(handling) => try handling.staves
    :created(_) | :bars_inserted(_) | :bars_deleted(_) | :agreed(_) | :released => none
  }
}

// Whether this staff of the event's correction was raised, was added or took its step.
//
// An event with no list is on every staff. That's exact when it's saved, since the correction then
// has only one (`audit.lists_own_staves`). After an extension it takes in the added staves too. But
// only the proofs ask about old events, to find those that outdate a request, and counting too many
// can only make them stricter.
pub fn Change.is_on(self, staff: StaffNumber) -> Bool {
  listed = @listed_staves() else return @correction() is not none
  listed.has(staff)
}

pub data Event {
  by: Text,
  at: Moment,
  change: Change,
  canceled_agreements: List<Int> = [],  // by part number
  seen: Revision? = none,               // the revision that its request named
  deleted_bars: Anchor? = none,         // for a deletion, unless it's older than this field
}

// Whether it deleted any of the anchor's bars. A deletion that didn't keep its bars may have.
pub spec fn Event.cuts(self, anchor: Anchor) -> Bool {
  if @change is not :bars_deleted(_) { return false }
  deleted = @deleted_bars else return true
  deleted.overlaps(anchor)
}

test "an event is on the staves that it lists, or with no list on all of its correction's" {
  unlisted = Handling { correction: "c", note: none }
  expect Change.closed(unlisted).is_on(each(1, 2))
  listed = Change.closed(Handling { ..unlisted, staves: [2] })
  expect listed.is_on(2) and not listed.is_on(1)
  expect not Change.released.is_on(1)
}
