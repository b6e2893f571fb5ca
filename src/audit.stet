// Checks an event against what really changed, for `State.rules`. These compare the rows before and
// after a change, and don't call the code that made it.
import ./history { Event }
import ./state { State }

// Whether the event says just what happened to this score's bars, which may be nothing.
pub fn tells_of_bars(before: State, after: State, id: Str, event: Event) -> Bool {
  now = after.bars.get(id) else return false
  was = before.bars.get(id)
    else return event.change is :created(creation) and creation.bars == now.count()

  match event.change {
    :created(_) => false
    :bars_inserted(span) => now.is_insertion_into(was, span)
    :bars_deleted(span) => now.is_deletion_from(was, span)
      and event.deleted_bars is some(deleted)
      and was.is_pinned_to(deleted, span)
    else => now == was
  }
}

// The number that a bar had before an event. It's 0 for a new bar, which had none.
spec fn number_before(event: Event, number: Int) -> Int {
  match event.change {
    :bars_inserted(span) if number > span.last => number - (span.last - span.first + 1)
    :bars_inserted(span) if number >= span.first => 0
    :bars_deleted(span) if number >= span.first => number + (span.last - span.first + 1)
    else => number
  }
}

// Rule 1 as a proofreader sees it: a bar is in a correction just if it was before the change.
pub spec fn corrections_keep_their_music(before: State, after: State) -> Bool {
  every key: (Text, Text) {
    if before.corrections.row(key) is some(earlier) {
      after.corrections.row(key) is some(later)
        and before.bars.row(key.0) is some(was)
        and after.bars.row(key.0) is some(now)
        and later.finding.anchor == earlier.finding.anchor
        and (now == was
          or (after.scores.row(key.0) is some(score)
            and after.history.row((key.0, score.revision)) is some(event)
            and every number: Int {
              now.points_at(earlier.finding.anchor, number)
                == was.points_at(earlier.finding.anchor, number_before(event, number))
            }))
    }
  }
}
