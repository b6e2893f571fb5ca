// The stored data, and how to look things up in it. rules.stet says how it may change.
import bitset { BitSet }
import error
import server/saved_state { Tx }
import server/store
import ./audit
import ./bars { Anchor, BarCount, Bars }
import ./correction { Correction }
import ./history { Change, Creation, Event, Revision }
import ./people { Person, Role }
import ./score { Part, Score }

part rules

// The corrections that aren't closed, by score id. Each is in one of the other two as well: by its
// staff if it has just one, so that those can be counted without reading them.
pub data CorrectionIndexes {
  unclosed: store.Index<Text>,
  unclosed_on_staff: store.Index<(Text, Int)>,
  unclosed_with_several: store.Index<Text>,
}

pub CorrectionIndexes is store.Indexes<(Text, Text), Correction> {
  fn add_keys(edit self, key: (Text, Text), correction: Correction) {
    if correction.status() is :closed { return }
    @unclosed.add(key.0)
    if correction.staves.size == 1 {
      @unclosed_on_staff.add((key.0, correction.lowest_staff()))
    } else {
      @unclosed_with_several.add(key.0)
    }
  }
}

// A correction's events by its id, and a score's deletions of bars by its id.
pub data EventIndexes { correction: store.Index<Text>, deletions: store.Index<Text> }

pub EventIndexes is store.Indexes<(Text, Int), Event> {
  fn add_keys(edit self, key: (Text, Int), event: Event) {
    if event.change.correction() is some(id) { @correction.add(id) }
    if event.change is :bars_deleted(_) { @deletions.add(key.0) }
  }
}

pub type State {
  // By account id. Someone who has left keeps their row, so that their work keeps their name.
  pub people: store.Table<Text, Person> = store.Table(),

  pub scores: store.Table<Text, Score> = store.Table(),

  // By score id. They're apart from the score because they're large, and change less often.
  pub bars: store.Table<Text, Bars> = store.Table(),

  // By score id and correction id.
  pub corrections: store.Table<(Text, Text), Correction, store.InMemory, CorrectionIndexes> =
    store.Table(),

  // By score id and revision.
  pub history: store.Table<(Text, Int), Event, store.InMemory, EventIndexes> = store.Table(),
}

pub State is store.Tables

pub const database = saved_state.Database<State>.new()

pub fn State.person(self, id: Str) -> Person {
  @people.get(id) else panic("every account has a person")
}

pub fn State.role_of(self, id: Str) -> Role? { @people.get(id)?.role }

pub fn State.score(self, id: Str) -> Score {
  @scores.get(id) else fail error.not_found("there is no such score")
}

pub fn State.score_to_change(self, id: Str) -> Score {
  score = @score(id)
  if score.released is not none {
    fail error.conflict("the score has been released for printing", code: "released")
  }

  score
}

// The id has to be that of a score.
pub fn State.bars_of(self, score_id: Str) -> Bars {
  @bars.get(score_id) else panic("every score has bars")
}

pub fn State.correction(self, score_id: Str, id: Str) -> Correction {
  @corrections.get((score_id, id)) else fail error.not_found("there is no such correction")
}

pub fn State.unclosed_in_score(self, id: Str) -> Int {
  @corrections.count_by(it => it.unclosed, id)
}

// For each of these parts, how many corrections are unclosed on one or more of its staves.
pub fn State.unclosed_by_part(self, score_id: Str, parts: [Part]) -> List<Int> {
  claim result.size == parts.size
  claim every at, part in parts {
    result[at] >= 0
      and (result[at] == 0) == every id: Text {
        if @corrections.row((score_id, id)) is some(found) { found.is_closed_on(part.staves) }
      }
  }

  with_several = @unclosed_with_several(score_id)
  parts.map(part => @unclosed_with_one(score_id, part) + part.count_overlapping(with_several))
}

// How many of the part's unclosed corrections have just one staff.
fn State.unclosed_with_one(self, score_id: Str, part: Part) -> Int {
  claim result >= 0
  claim (result == 0) == every id: Text {
    if @corrections.row((score_id, id)) is some(found) and found.staves.size == 1 {
      found.is_closed_on(part.staves)
    }
  }

  part.staves.sum(staff => @corrections.count_by(it => it.unclosed_on_staff, (score_id, staff)))
}

// For each unclosed correction that has several staves, those that it's unclosed on.
fn State.unclosed_with_several(self, score_id: Str) -> List<BitSet> {
  claim every staff: Int {
    (any unclosed in result { unclosed.has(staff) }) == any id: Text {
      @corrections.row((score_id, id)) is some(found)
        and found.staves.size > 1
        and any on in found.staves { on.staff == staff and on.status is not :closed }
    }
  }

  keys = @corrections.all_with_key(it => it.unclosed_with_several, score_id).keys()
  prove every key in keys {
    key.0 == score_id
      and @corrections.row((score_id, key.1)) is some(found)
      and found.staves.size > 1
  }

  prove every id: Text {
    if @corrections.row((score_id, id)) is some(found)
        and found.staves.size > 1
        and found.status() is not :closed {
      keys.has((score_id, id))
    }
  }

  keys.map(key => {
    @corrections.read(key, found => found.unclosed_staves()) else panic("it's in the index")
  })
}

pub fn State.has_unclosed_in(self, score_id: Str, part: Part) -> Bool {
  claim result != every id: Text {
    if @corrections.row((score_id, id)) is some(found) { found.is_closed_on(part.staves) }
  }

  @unclosed_by_part(score_id, [part])[0] > 0
}

pub fn State.latest_event(self, score_id: Str) -> Event? {
  @history.get((score_id, try @scores.get(score_id)?.revision))
}

// Whether no revision after `seen` deleted any of the anchor's bars.
pub spec fn State.is_uncut_after(self, score_id: Str, anchor: Anchor, seen: Revision) -> Bool {
  every revision: Int {
    if revision > seen and @history.row((score_id, revision)) is some(event) {
      not event.cuts(anchor)
    }
  }
}

// The first revision after `seen` that deleted any of the anchor's bars.
pub fn State.cut_after(self, score_id: Str, anchor: Anchor, seen: Revision) -> Int? {
  claim (result is none) == @is_uncut_after(score_id, anchor, seen)

  // A proof can't tell which keys `after` leaves in a walk, so this tests each one itself.
  deletions = @history.all_with_key(it => it.deletions, score_id).keys()
  prove every revision: Int {
    if @history.row((score_id, revision)) is some(event) and event.change is :bars_deleted(_) {
      deletions.has((score_id, revision))
    }
  }

  pinned = anchor.sorted()
  for key in deletions {
    if key.1 > seen and @history.get(key) is some(event) {
      deleted = event.deleted_bars else return key.1
      if pinned.overlaps(deleted) { return key.1 }
    }
  }

  none
}

pub fn State.check_no_bars_lost(self, score_id: Str, correction: Correction, seen: Revision) {
  if @cut_after(score_id, correction.finding.anchor, seen) is some(revision) {
    fail error.conflict("it lost bars in revision {revision}, so look again", code: "stale")
  }
}

pub fn State.add_score(edit self, tx: Tx, id: Str, take score: Score, bars: BarCount) {
  event = Event { by: tx.user_id, at: tx.now, change: :created(Creation { bars }) }
  @history.insert((id, score.revision), event)
  @bars.insert(id, Bars(bars))
  @scores.insert(id, score)
}

// Saves a score's next revision, along with the event that explains it.
pub fn State.record(
  edit self,
  tx: Tx,
  id: Str,
  take score: Score,
  take change: Change,
  seen: Revision? = none,
  take deleted_bars: Anchor? = none,
) {
  canceled_agreements = score.canceled_since(@score(id))
  event = Event { by: tx.user_id, at: tx.now, change, canceled_agreements, seen, deleted_bars }
  @history.insert((id, score.revision), event)
  @scores.put(id, score)
}
