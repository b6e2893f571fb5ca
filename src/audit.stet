// Checks an event against what really changed, for `State.rules`. The plain functions run before
// each change is saved. The spec functions never run, and say what's proved to follow from them.
// A rule's number is the one that it has in NOTES.md.
import ./correction { Correction, Progress, Status }
import ./history { Change, Event, Stamp }
import ./people { Role }
import ./score { Score, StaffNumber }
import ./state { State }

// Whether the event says just what happened to this score's bars, which may be nothing.
pub fn tells_of_bars(before: State, after: State, id: Str, event: Event) -> Bool {
  now = after.bars.get(id) else return false
  was = before.bars.get(id)
    else return event.change is :created(creation) and creation.bars == now.count()

  match event.change {
    :created(_) => false
    :bars_inserted(span) => now.is_insertion_into(was, span)
    :bars_deleted(span) => now.is_deletion_from(was, span)
      and event.deleted_bars is some(deleted)
      and was.is_pinned_to(deleted, span)
    else => now == was
  }
}

// Whether the correction that the event names, if any, was raised, was extended or took its step as
// it says, on just the staves that it says.
pub fn tells_of_correction(
  before: State,
  after: State,
  id: Str,
  revision: Int,
  event: Event,
) -> Bool {
  correction_id = event.change.correction() else return true
  was = before.corrections.get((id, correction_id))
  now = after.corrections.get((id, correction_id)) else return false
  staves_are_told = lists_own_staves(event.change, now) and now.staves.all(on => {
    if event.change.is_on(on.staff) {
      tells_of_staff(was?.progress_on(on.staff)?.status, on, revision, event.change)
    } else {
      was?.progress_on(on.staff) == on
    }
  })

  :raised(raising) = event.change else return staves_are_told and was is not none
  finding = now.finding
  staves_are_told
    and was is none
    and now.lowest_staff() == raising.staff
    and finding.original_bars == raising.bars
    and is_stamp_of(finding.raised, revision, event)
    and after.bars.get(id) is some(bars)
    and bars.is_pinned_to(finding.anchor, raising.bars)
}

// Whether it lists some of the correction's staves in order, or has no list if there's only one.
fn lists_own_staves(change: Change, correction: Correction) -> Bool {
  listed = change.listed_staves() else return correction.staves.size == 1
  correction.staves.size > 1
    and not listed.is_empty()
    and (every at in 1..listed.size { listed[at - 1] < listed[at] })
    and listed.all(staff => correction.staves.any(on => on.staff == staff))
}

fn tells_of_staff(was: Status?, now: Progress, revision: Int, change: Change) -> Bool {
  now.changed_in == revision and match change {
    :raised(_) | :extended(_) => was is none and now.status is :open
    :resolved(_) => was is some(:open) and now.status is :resolved
    :closed(_) => was is some(:resolved) and now.status is :closed
    :reopened(_) => was is some(:resolved | :closed) and now.status is :open
    else => false
  }
}

fn is_stamp_of(stamp: Stamp?, revision: Int, event: Event) -> Bool {
  stamp is some(it) and it.revision == revision and it.by == event.by and it.at == event.at
}

// Whether the score was created, a part was agreed, or it was released, just if the event says so.
pub fn tells_of_sign_off(was: Score?, now: Score, event: Event) -> Bool {
  agreed = if event.change is :agreed(agreement) { some(agreement.part) } else { none }
  if agreed is some(number) and not (1 <= number <= now.parts.size) { return false }
  if (event.change is :created(_)) != (was is none) { return false }
  release_is_told = if event.change is :released {
    is_stamp_of(now.released, now.revision, event)
  } else {
    now.released is none
  }

  release_is_told and every at, part in now.parts {
    earlier = was?.parts.get(at)?.agreement
    if agreed == at + 1 {
      earlier is none and is_stamp_of(part.agreement, now.revision, event)
    } else {
      part.agreement is none or part.agreement == earlier
    }
  }
}

// The staves that `Change.is_on` is true of, as a list.
fn staves_touched(state: State, id: Str, change: Change) -> List<StaffNumber> {
  if change.listed_staves() is some(staves) { return copy staves }
  correction_id = change.correction() else return []
  correction = state.corrections.get((id, correction_id)) else return []
  correction.staves.map(on => on.staff)
}

// Whether the parts that the event doesn't touch kept their agreement, and weren't outdated.
pub fn spares_other_parts(after: State, id: Str, was: Score, now: Score, event: Event) -> Bool {
  if event.change is :bars_inserted(_) | :bars_deleted(_) { return true }
  touched = staves_touched(after, id, event.change)
  now.renumbered_in == was.renumbered_in and every at, earlier in was.parts {
    touched.any(staff => earlier.staves.has(staff))
      or (now.parts.get(at) is some(part)
        and part.changed_in == earlier.changed_in
        and (earlier.agreement is none or part.agreement == earlier.agreement))
  }
}

// Whether the event lists the parts that lost their agreement, in order, and no others.
pub fn tells_of_cancellations(was: Score?, now: Score, event: Event) -> Bool {
  listed = event.canceled_agreements
  (every at in 1..listed.size { listed[at - 1] < listed[at] })
    and listed.all(number => 1 <= number <= now.parts.size)
    and every at, part in now.parts {
      listed.has(at + 1) == (was?.parts.get(at)?.agreement is not none and part.agreement is none)
    }
}

// Whether the event's author had seen the latest change to what they acted on.
pub fn is_up_to_date(before: State, id: Str, event: Event) -> Bool {
  if event.change is :created(_) { return true }
  score = before.scores.get(id) else return false
  seen = event.seen else return false
  seen <= score.revision and match event.change {
    :extended(extension) => {
      before.corrections.get((id, extension.correction)) is some(correction)
        and correction.finding.raised.revision <= seen
        and before.cut_after(id, correction.finding.anchor, seen) is none
    }
    :resolved(handling) | :closed(handling) | :reopened(handling) => {
      before.corrections.get((id, handling.correction)) is some(correction)
        and correction.staves.all(on => on.changed_in <= seen or not event.change.is_on(on.staff))
        and before.cut_after(id, correction.finding.anchor, seen) is none
    }
    :agreed(agreement) => {
      agreement.part >= 1
        and score.parts.get(agreement.part - 1) is some(part)
        and part.changed_in <= seen
    }
    :released => seen == score.revision
    else => score.renumbered_in <= seen
  }
}

// The event that a change added to this score's history.
pub spec fn new_event(before: State, after: State, id: Str) -> Event? {
  score = try after.scores.row(id)
  if before.history.row((id, score.revision)) is not none { return none }
  after.history.row((id, score.revision))
}

// The number that a bar had before an event. It's 0 for a new bar, which had none.
spec fn number_before(event: Event, number: Int) -> Int {
  match event.change {
    :bars_inserted(span) if number > span.last => number - (span.last - span.first + 1)
    :bars_inserted(span) if number >= span.first => 0
    :bars_deleted(span) if number >= span.first => number + (span.last - span.first + 1)
    else => number
  }
}

// Rule 1 as a proofreader sees it: a bar is in a correction just if it was before the change.
pub spec fn corrections_keep_their_music(before: State, after: State) -> Bool {
  every key: (Text, Text) {
    if before.corrections.row(key) is some(earlier) {
      after.corrections.row(key) is some(later)
        and before.bars.row(key.0) is some(was)
        and after.bars.row(key.0) is some(now)
        and later.finding.anchor == earlier.finding.anchor
        and (now == was
          or (after.scores.row(key.0) is some(score)
            and after.history.row((key.0, score.revision)) is some(event)
            and every number: Int {
              now.points_at(earlier.finding.anchor, number)
                == was.points_at(earlier.finding.anchor, number_before(event, number))
            }))
    }
  }
}

// The other claims ask `Event.cuts` whether a correction lost a bar. This says that it's right
// about each event that's saved.
pub spec fn losses_are_told(before: State, after: State) -> Bool {
  every key: (Text, Text) {
    if before.corrections.row(key) is some(correction)
        and before.bars.row(key.0) is some(was)
        and new_event(before, after, key.0) is some(event) {
      anchor = correction.finding.anchor
      event.cuts(anchor)
        == (event.change is :bars_deleted(span) and any number: Int {
          span.first <= number <= span.last and was.points_at(anchor, number)
        })
    }
  }
}

// Rule 2: whoever closes a staff is a proofreader, and it has been resolved since the revision
// that they name, or an earlier one.
pub spec fn closes_were_checked(before: State, after: State, role: Role?) -> Bool {
  every key: (Text, Text) {
    if after.corrections.row(key) is some(later) {
      every now in later.staves {
        if now.status is :closed {
          before.corrections.row(key)?.progress_on(now.staff) is some(was)
            and (was == now
              or (role == :proofreader
                and was.status is :resolved
                and new_event(before, after, key.0)?.seen is some(seen)
                and was.changed_in <= seen))
        }
      }
    }
  }
}

// Rule 7: no work has to be done again because of an extension.
pub spec fn extensions_undo_nothing(before: State, after: State) -> Bool {
  every key: (Text, Text) {
    if before.corrections.row(key) is some(earlier)
        and new_event(before, after, key.0)?.change is some(:extended(_)) {
      after.corrections.row(key) is some(later)
        and later.finding == earlier.finding
        and after.bars.row(key.0) == before.bars.row(key.0)
        and every on in earlier.staves { later.staves.has(on) }
    }
  }
}

// Whether an earlier event changed what a later one acts on.
spec fn gets_in_the_way(state: State, id: Str, earlier: Event, later: Change) -> Bool {
  moved_bars = earlier.change is :bars_inserted(_) | :bars_deleted(_)
  match later {
    :raised(_) | :bars_inserted(_) | :bars_deleted(_) => moved_bars
    :extended(extension) => {
      state.corrections.row((id, extension.correction)) is some(correction)
        and (earlier.cuts(correction.finding.anchor)
          or (earlier.change is :raised(raising) and raising.correction == extension.correction))
    }
    :resolved(handling) | :closed(handling) | :reopened(handling) => {
      state.corrections.row((id, handling.correction)) is some(correction)
        and (earlier.cuts(correction.finding.anchor)
          or (earlier.change.correction() == handling.correction and any on in correction.staves {
            earlier.change.is_on(on.staff) and later.is_on(on.staff)
          }))
    }
    :agreed(agreement) => moved_bars
      or (earlier.change.correction() is some(correction_id)
        and state.corrections.row((id, correction_id)) is some(correction)
        and state.scores.row(id) is some(score)
        and score.parts.get(agreement.part - 1) is some(part)
        and any on in correction.staves {
          earlier.change.is_on(on.staff) and part.staves.has(on.staff)
        })
    :released => true
    :created(_) => false
  }
}

// Rule 5 as a proofreader sees it, in the history and not in the revisions that the code compares:
// nothing that got in a request's way happened after the revision that it named.
pub spec fn nobody_missed_a_change(before: State, after: State) -> Bool {
  every key: (Text, Int) {
    if before.history.row(key) is some(earlier)
        and new_event(before, after, key.0) is some(event)
        and gets_in_the_way(before, key.0, earlier, event.change) {
      event.seen is some(seen) and key.1 <= seen
    }
  }
}

// What that rests on: bars, parts and a correction's staves each know their latest event, and a
// correction knows when it was raised.
pub spec fn remembers_its_history(state: State) -> Bool {
  every key: (Text, Int) {
    if state.history.row(key) is some(event) {
      state.scores.row(key.0) is some(score)
        and key.1 <= score.revision
        and (if event.change is :bars_inserted(_) | :bars_deleted(_) {
          key.1 <= score.renumbered_in and every part in score.parts { key.1 <= part.changed_in }
        })
        and if event.change.correction() is some(correction_id) {
          state.corrections.row((key.0, correction_id)) is some(correction)
            and (event.change is not :raised(_) or key.1 <= correction.finding.raised.revision)
            and every on in correction.staves {
              if event.change.is_on(on.staff) {
                key.1 <= on.changed_in and every part in score.parts {
                  key.1 <= part.changed_in or not part.staves.has(on.staff)
                }
              }
            }
        }
    }
  }
}
