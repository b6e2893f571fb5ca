// The stored data, and the rules that every change to it has to follow.
import bitset { BitSet }
import error
import server/saved_state { Tx }
import server/store
import ./audit
import ./bars { Anchor, BarCount, Bars }
import ./correction { Correction }
import ./history { Change, Creation, Event, Revision }
import ./people { Person, Role }
import ./score { Part, Score }

// The corrections that aren't closed, by score id. Each is in one of the other two as well: by its
// staff if it has just one, so that those can be counted without reading them.
pub data CorrectionIndexes {
  unclosed: store.Index<Text>,
  unclosed_on_staff: store.Index<(Text, Int)>,
  unclosed_with_several: store.Index<Text>,
}

pub CorrectionIndexes is store.Indexes<(Text, Text), Correction> {
  fn add_keys(edit self, key: (Text, Text), correction: Correction) {
    if correction.status() is :closed { return }
    @unclosed.add(key.0)
    if correction.staves.size == 1 {
      @unclosed_on_staff.add((key.0, correction.lowest_staff()))
    } else {
      @unclosed_with_several.add(key.0)
    }
  }
}

// A correction's events by its id, and a score's deletions of bars by its id.
pub data EventIndexes { correction: store.Index<Text>, deletions: store.Index<Text> }

pub EventIndexes is store.Indexes<(Text, Int), Event> {
  fn add_keys(edit self, key: (Text, Int), event: Event) {
    if event.change.correction() is some(id) { @correction.add(id) }
    if event.change is :bars_deleted(_) { @deletions.add(key.0) }
  }
}

pub type State {
  // By account id. Someone who has left keeps their row, so that their work keeps their name.
  pub people: store.Table<Text, Person> = store.Table(),

  pub scores: store.Table<Text, Score> = store.Table(),

  // By score id. They're apart from the score because they're large, and change less often.
  pub bars: store.Table<Text, Bars> = store.Table(),

  // By score id and correction id.
  pub corrections: store.Table<(Text, Text), Correction, store.InMemory, CorrectionIndexes> =
    store.Table(),

  // By score id and revision.
  pub history: store.Table<(Text, Int), Event, store.InMemory, EventIndexes> = store.Table(),
}

pub State is store.Tables

pub const database = saved_state.Database<State>.new()

pub fn State.person(self, id: Str) -> Person {
  @people.get(id) else panic("every account has a person")
}

pub fn State.role_of(self, id: Str) -> Role? { @people.get(id)?.role }

pub fn State.score(self, id: Str) -> Score {
  @scores.get(id) else fail error.not_found("there is no such score")
}

pub fn State.score_to_change(self, id: Str) -> Score {
  score = @score(id)
  if score.released is not none {
    fail error.conflict("the score has been released for printing", code: "released")
  }

  score
}

// The id has to be that of a score.
pub fn State.bars_of(self, score_id: Str) -> Bars {
  @bars.get(score_id) else panic("every score has bars")
}

pub fn State.correction(self, score_id: Str, id: Str) -> Correction {
  @corrections.get((score_id, id)) else fail error.not_found("there is no such correction")
}

pub fn State.unclosed_in_score(self, id: Str) -> Int {
  @corrections.count_by(it => it.unclosed, id)
}

// For each of these parts, how many corrections are unclosed on one or more of its staves.
pub fn State.unclosed_by_part(self, score_id: Str, parts: [Part]) -> List<Int> {
  claim result.size == parts.size
  claim every at, part in parts {
    result[at] >= 0
      and (result[at] == 0) == every id: Text {
        if @corrections.row((score_id, id)) is some(found) { found.is_closed_on(part.staves) }
      }
  }

  with_several = @unclosed_with_several(score_id)
  parts.map(part => @unclosed_with_one(score_id, part) + part.count_overlapping(with_several))
}

// How many of the part's unclosed corrections have just one staff.
fn State.unclosed_with_one(self, score_id: Str, part: Part) -> Int {
  claim result >= 0
  claim (result == 0) == every id: Text {
    if @corrections.row((score_id, id)) is some(found) and found.staves.size == 1 {
      found.is_closed_on(part.staves)
    }
  }

  part.staves.sum(staff => @corrections.count_by(it => it.unclosed_on_staff, (score_id, staff)))
}

// For each unclosed correction that has several staves, those that it's unclosed on.
fn State.unclosed_with_several(self, score_id: Str) -> List<BitSet> {
  claim every staff: Int {
    (any unclosed in result { unclosed.has(staff) }) == any id: Text {
      @corrections.row((score_id, id)) is some(found)
        and found.staves.size > 1
        and any on in found.staves { on.staff == staff and on.status is not :closed }
    }
  }

  keys = @corrections.all_with_key(it => it.unclosed_with_several, score_id).keys()
  prove every key in keys {
    key.0 == score_id
      and @corrections.row((score_id, key.1)) is some(found)
      and found.staves.size > 1
  }

  prove every id: Text {
    if @corrections.row((score_id, id)) is some(found)
        and found.staves.size > 1
        and found.status() is not :closed {
      keys.has((score_id, id))
    }
  }

  keys.map(key => {
    @corrections.read(key, found => found.unclosed_staves()) else panic("it's in the index")
  })
}

pub fn State.has_unclosed_in(self, score_id: Str, part: Part) -> Bool {
  claim result != every id: Text {
    if @corrections.row((score_id, id)) is some(found) { found.is_closed_on(part.staves) }
  }

  @unclosed_by_part(score_id, [part])[0] > 0
}

pub fn State.latest_event(self, score_id: Str) -> Event? {
  @history.get((score_id, try @scores.get(score_id)?.revision))
}

// The first revision after `seen` that deleted any of the anchor's bars.
pub fn State.cut_after(self, score_id: Str, anchor: Anchor, seen: Revision) -> Int? {
  claim (result is none) == every revision: Int {
    if revision > seen and @history.row((score_id, revision)) is some(event) {
      not event.cuts(anchor)
    }
  }

  // A proof can't tell which keys `after` leaves in a walk, so this tests each one itself.
  deletions = @history.all_with_key(it => it.deletions, score_id).keys()
  prove every revision: Int {
    if @history.row((score_id, revision)) is some(event) and event.change is :bars_deleted(_) {
      deletions.has((score_id, revision))
    }
  }

  pinned = anchor.sorted()
  for key in deletions {
    if key.1 > seen and @history.get(key) is some(event) {
      deleted = event.deleted_bars else return key.1
      if pinned.overlaps(deleted) { return key.1 }
    }
  }

  none
}

pub fn State.add_score(edit self, tx: Tx, id: Str, take score: Score, bars: BarCount) {
  event = Event { by: tx.user_id, at: tx.now, change: :created(Creation { bars }) }
  @history.insert((id, score.revision), event)
  @bars.insert(id, Bars(bars))
  @scores.insert(id, score)
}

// Saves a score's next revision, along with the event that explains it.
pub fn State.record(
  edit self,
  tx: Tx,
  id: Str,
  take score: Score,
  take change: Change,
  seen: Revision? = none,
  take deleted_bars: Anchor? = none,
) {
  canceled_agreements = score.canceled_since(@score(id))
  event = Event { by: tx.user_id, at: tx.now, change, canceled_agreements, seen, deleted_bars }
  @history.insert((id, score.revision), event)
  @scores.put(id, score)
}

// Whether a change gave this score its next revision, and a new event for that.
fn is_recorded(before: State, after: State, id: Str, author: Str) -> Bool {
  score = after.scores.get(id) else return false
  key = (id, score.revision)
  score.revision - 1 == (before.scores.get(id)?.revision else 0)
    and not before.history.has(key)
    and after.history.get(key)?.by == author
}

fn is_touched(score: Score, part: Part) -> Bool {
  part.agreement is none and part.changed_in == score.revision
}

// What the claims in bars.stet take for granted: bars have their own ids, and each correction's
// anchor came from its own score's bars.
spec fn State.has_sound_anchors(self) -> Bool {
  (every id: Text {
    if @bars.row(id) is some(bars) { bars.is_sound() }
  })
    and every key: (Text, Text) {
      if @corrections.row(key) is some(correction) {
        @bars.row(key.0) is some(bars) and bars.knows(correction.finding.anchor)
      }
    }
}

// An unclosed correction is never in an agreed part or a released score. This reads the corrections
// themselves, and not the index that the code and the rules count by.
spec fn State.is_honestly_signed_off(self) -> Bool {
  every key: (Text, Text) {
    if @corrections.row(key) is some(correction) and correction.status() is not :closed {
      @scores.row(key.0) is some(score) and score.released is none and every part in score.parts {
        part.agreement is none or correction.is_closed_on(part.staves)
      }
    }
  }
}

pub proof fn new_state_is_valid() {
  claim State {}.has_sound_anchors() and State {}.is_honestly_signed_off()
  claim audit.remembers_its_history(State {})
}

pub State is saved_state.Stored {
  keeps_members = true

  // This runs after every change, and nothing is saved if a rule is broken. Each `proved require`
  // also has the prover show that no route can break its rule.
  fn rules(before: State, after: State, edit tx: Tx) {
    // A new table won't compile until it's listed here.
    State { people, scores, bars, corrections, history } = after
    role = before.role_of(tx.user_id)

    roles_stay = people.all_old_rows(before.people, _ => false)
    kept_roles_stay = tx.keeps_rule("a person's role never changes", roles_stay)
    proved require kept_roles_stay

    editors_create =
      scores.all_changes(before.scores, (_, was, _) => was is not none or role == :editor)
    kept_editors_create = tx.keeps_rule("only an editor creates a score", editors_create)
    proved require kept_editors_create

    history_stays = history.all_old_rows(before.history, _ => false)
    kept_history_stays = tx.keeps_rule("history is never rewritten", history_stays)
    proved require kept_history_stays

    all_recorded = scores.all_changes(
      before.scores,
      (id, _, _) => is_recorded(before, after, id, tx.user_id),
    )
      and bars.all_changes(before.bars, (id, _, _) => is_recorded(before, after, id, tx.user_id))
      and corrections.all_changes(
        before.corrections,
        ((id, _), _, _) => is_recorded(before, after, id, tx.user_id),
      )
    kept_all_recorded =
      tx.keeps_rule("each change is in its score's history, under its author's name", all_recorded)
    proved require kept_all_recorded

    findings_stay = corrections.all_changes(before.corrections, (_, earlier, later) => {
      was = earlier else return true
      now = later else return false
      now.finding == was.finding and was.staves.all(on => now.progress_on(on.staff) is not none)
    })

    kept_findings_stay =
      tx.keeps_rule("a correction is never removed, moved or reworded", findings_stay)
    proved require kept_findings_stay

    only_extensions_add = corrections.all_changes(before.corrections, ((id, _), earlier, later) => {
      was = earlier else return true
      now = later else return true
      now.staves.all(on => was.progress_on(on.staff) is not none)
        or (role == :proofreader and after.latest_event(id)?.change is some(:extended(_)))
    })

    kept_only_extensions_add = tx.keeps_rule(
      "a correction gains a staff only when a proofreader extends it",
      only_extensions_add,
    )
    proved require kept_only_extensions_add

    // Otherwise no part would show it, and it could never be closed.
    staff_exists = corrections.all_changes(before.corrections, ((id, _), was, now) => {
      now is some(correction) and scores.get(id) is some(score) and correction.staves.all(on => {
        on.staff <= score.staves.size or was?.progress_on(on.staff) is not none
      })
    })

    kept_staff_exists =
      tx.keeps_rule("a correction is only put on its score's staves", staff_exists)
    proved require kept_staff_exists

    engravers_never_close = role != :engraver
      or corrections.all_changes(before.corrections, (_, was, later) => {
        now = later else return true
        now.staves.all(on => {
          on.status is not :closed or was?.progress_on(on.staff)?.status is some(:closed)
        })
      })

    kept_engravers_never_close =
      tx.keeps_rule("an engraver never closes a correction", engravers_never_close)
    proved require kept_engravers_never_close

    steps_follow_roles = corrections.all_changes(before.corrections, (_, was, later) => {
      now = later else return false
      now.staves.all(on => {
        match (was?.progress_on(on.staff)?.status, on.status) {
          (none | some(:resolved) | some(:closed), :open) => role == :proofreader
          (some(:open), :resolved) => role == :engraver
          (some(:resolved), :closed) => role == :proofreader
          (old_status, new_status) => old_status == new_status
        }
      })
    })

    kept_steps_follow_roles =
      tx.keeps_rule("each step of a correction is taken by its own role", steps_follow_roles)
    proved require kept_steps_follow_roles

    engravers_edit_bars = bars.all_changes(
      before.bars,
      (_, was, now) => was is none or (now is not none and role == :engraver),
    )
    kept_engravers_edit_bars =
      tx.keeps_rule("only an engraver inserts or deletes bars", engravers_edit_bars)
    proved require kept_engravers_edit_bars

    renumbering_is_noted = bars.all_changes(before.bars, (id, _, _) => {
      scores.get(id) is some(score) and score.renumbered_in == score.revision
    })

    kept_renumbering_is_noted =
      tx.keeps_rule("a score knows when its bars last changed", renumbering_is_noted)
    proved require kept_renumbering_is_noted

    changes_are_remembered = scores.all_changes(before.scores, (_, old_score, new_score) => {
      was = old_score else return true
      now = new_score else return false
      (now.renumbered_in == now.revision or now.renumbered_in == was.renumbered_in)
        and every at, part in now.parts {
          part.changed_in == now.revision or part.changed_in == was.parts.get(at)?.changed_in
        }
    })

    kept_changes_are_remembered =
      tx.keeps_rule("a score never forgets when its bars or a part changed", changes_are_remembered)
    proved require kept_changes_are_remembered

    outlines_stay = scores.all_changes(before.scores, (_, old_score, new_score) => {
      was = old_score else return true
      now = new_score else return false
      now.staves == was.staves
        and now.parts.size == was.parts.size
        and every at, part in was.parts { now.parts[at].staves == part.staves }
    })

    kept_outlines_stay = tx.keeps_rule(
      "a score keeps its staves, and each part keeps its share of them",
      outlines_stay,
    )
    proved require kept_outlines_stay

    names_stay = scores.all_changes(before.scores, (_, old_score, now) => {
      was = old_score else return true
      now?.title == was.title
        and every at, part in was.parts { now?.parts.get(at)?.name == part.name }
    })

    kept_names_stay = tx.keeps_rule("a score and its parts are never renamed", names_stay)
    proved require kept_names_stay

    // Otherwise a staff could go to print without anyone having agreed it.
    staves_in_parts = scores.all_changes(before.scores, (_, was, new_score) => {
      now = new_score else return true
      was is not none
        or every staff in 1..now.staves.size + 1 { now.parts.any(part => part.has_staff(staff)) }
    })

    kept_staves_in_parts = tx.keeps_rule("every staff of a new score is in a part", staves_in_parts)
    proved require kept_staves_in_parts

    proofreaders_agree = role == :proofreader
      or scores.all_changes(before.scores, (_, was, new_score) => {
        now = new_score else return true
        every at, part in now.parts {
          part.agreement is none or part.agreement == was?.parts.get(at)?.agreement
        }
      })

    kept_proofreaders_agree = tx.keeps_rule("only a proofreader agrees a part", proofreaders_agree)
    proved require kept_proofreaders_agree

    changes_cancel = bars.all_changes(before.bars, (id, _, _) => {
      scores.get(id) is some(score) and score.parts.all(part => is_touched(score, part))
    })
      and corrections.all_changes(before.corrections, ((id, _), was, now) => {
        scores.get(id) is some(score) and now is some(correction) and correction.staves.all(on => {
          was?.progress_on(on.staff) == on
            or score.parts.all(part => is_touched(score, part) or not part.staves.has(on.staff))
        })
      })

    kept_changes_cancel =
      tx.keeps_rule("a change cancels the agreement on every part that it touches", changes_cancel)
    proved require kept_changes_cancel

    agreed_when_clean = scores.all_changes(before.scores, (id, old_score, new_score) => {
      now = new_score else return true
      was = old_score else return now.parts.all(part => part.agreement is none)
      every at, part in now.parts {
        part.agreement is none
          or part.agreement == was.parts.get(at)?.agreement
          or not after.has_unclosed_in(id, part)
      }
    })

    kept_agreed_when_clean =
      tx.keeps_rule("a part is only agreed with all of its corrections closed", agreed_when_clean)
    proved require kept_agreed_when_clean

    editors_release = scores.all_new_values(
      before.scores,
      score => score.released,
      stamp => stamp is none or role == :editor,
    )
    kept_editors_release = tx.keeps_rule("only an editor releases a score", editors_release)
    proved require kept_editors_release

    released_when_ready = scores.all_changes(before.scores, (id, _, now) => {
      score = now else return true
      score.released is none
        or (score.parts.all(part => part.agreement is not none)
          and after.unclosed_in_score(id) == 0)
    })

    kept_released_when_ready = tx.keeps_rule(
      "a released score has every part agreed and every correction closed",
      released_when_ready,
    )
    proved require kept_released_when_ready

    // This covers its bars and corrections too, since a change to those has to make a revision.
    release_is_final = scores.all_old_rows(before.scores, score => score.released is none)
    kept_release_is_final = tx.keeps_rule("a released score never changes", release_is_final)
    proved require kept_release_is_final

    events_are_revisions = history.all_changes(before.history, ((id, revision), _, now) => {
      is_recorded(before, after, id, tx.user_id)
        and scores.get(id)?.revision == revision
        and now?.at == tx.now
    })

    kept_events_are_revisions = tx.keeps_rule(
      "an event is only added for a score's new revision, at the time of the change",
      events_are_revisions,
    )
    proved require kept_events_are_revisions

    // Every change has one event, so the rules below can start from that.
    bars_are_told = history.all_changes(before.history, ((id, _), _, now) => {
      now is some(event) and audit.tells_of_bars(before, after, id, event)
    })

    kept_bars_are_told =
      tx.keeps_rule("bars are only inserted and deleted, just as the history says", bars_are_told)
    proved require kept_bars_are_told

    corrections_are_told = history.all_changes(before.history, ((id, revision), _, now) => {
      now is some(event) and audit.tells_of_correction(before, after, id, revision, event)
    })
      and corrections.all_changes(before.corrections, ((id, correction_id), _, _) => {
        after.latest_event(id)?.change.correction() == correction_id
      })

    kept_corrections_are_told =
      tx.keeps_rule("a correction changes just as the history says", corrections_are_told)
    proved require kept_corrections_are_told

    sign_off_is_told = scores.all_changes(before.scores, (id, was, now) => {
      now is some(score)
        and after.latest_event(id) is some(event)
        and audit.tells_of_sign_off(was, score, event)
    })

    kept_sign_off_is_told = tx.keeps_rule(
      "an agreement or a release is in the history, and has its author's name",
      sign_off_is_told,
    )
    proved require kept_sign_off_is_told

    others_are_spared = scores.all_changes(before.scores, (id, old_score, new_score) => {
      was = old_score else return true
      new_score is some(now)
        and after.latest_event(id) is some(event)
        and audit.spares_other_parts(after, id, was, now, event)
    })

    kept_others_are_spared =
      tx.keeps_rule("a change leaves the parts that it doesn't touch alone", others_are_spared)
    proved require kept_others_are_spared

    cancellations_are_told = scores.all_changes(before.scores, (id, was, now) => {
      now is some(score)
        and after.latest_event(id) is some(event)
        and audit.tells_of_cancellations(was, score, event)
    })

    kept_cancellations_are_told =
      tx.keeps_rule("an event lists just the agreements that it canceled", cancellations_are_told)
    proved require kept_cancellations_are_told

    all_up_to_date = history.all_changes(before.history, ((id, _), _, now) => {
      now is some(event) and audit.is_up_to_date(before, id, event)
    })

    kept_all_up_to_date =
      tx.keeps_rule("nobody acts on something that changed after they looked", all_up_to_date)
    proved require kept_all_up_to_date

    if not tx.skips_proof {
      proved require audit.closes_were_checked(before, after, role)
      proved require audit.extensions_undo_nothing(before, after)
      proved require if before.has_sound_anchors() { after.has_sound_anchors() }
      proved require if before.is_honestly_signed_off() { after.is_honestly_signed_off() }
      proved require if before.has_sound_anchors() {
        audit.corrections_keep_their_music(before, after) and audit.losses_are_told(before, after)
      }

      proved require if audit.remembers_its_history(before) {
        audit.remembers_its_history(after) and audit.nobody_missed_a_change(before, after)
      }
    }
  }
}
