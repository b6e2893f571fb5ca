// The rules that every change to the stored data has to follow, by subject.
//
// Each rule is both checked and proved. `tx.keeps_rule` checks it as the server runs, and nothing
// is saved if it's broken. `proved require` has the prover show that no route can break it. That
// line never runs, so it can't make the call itself, and is given the call's result by a `kept_`
// name. Each subject's function is inline, so that the proofs read them all as one body.
part of state

pub State is saved_state.Stored {
  keeps_members = true

  // This runs after every change. If several rules are broken, the first is the one that's logged.
  fn rules(before: State, after: State, edit tx: Tx) {
    // A new table won't compile until it's listed here, as a reminder to give it rules.
    State { people: _, scores: _, bars: _, corrections: _, history: _ } = after
    role = before.role_of(tx.user_id)
    check_people(before, after, edit tx)
    check_history(before, after, edit tx)
    check_outlines(before, after, role, edit tx)
    check_corrections(before, after, role, edit tx)
    check_bars(before, after, role, edit tx)
    check_sign_off(before, after, role, edit tx)
    check_revisions(before, after, edit tx)
    check_cancellations(before, after, edit tx)

    // These are only proved, and never run. `skips_proof` leaves out the tests that break a rule on
    // purpose, as `keeps_rule` does by itself. No route can set it, since package.stet forbids
    // that.
    if not tx.skips_proof {
      proved require audit.closes_were_checked(before, after, role)
      proved require audit.extensions_undo_nothing(before, after)
      proved require if before.has_sound_anchors() { after.has_sound_anchors() }
      proved require if before.is_honestly_signed_off() { after.is_honestly_signed_off() }
      proved require if before.has_sound_anchors() {
        audit.corrections_keep_their_music(before, after) and audit.losses_are_told(before, after)
      }

      proved require if audit.remembers_its_history(before) {
        audit.remembers_its_history(after) and audit.nobody_missed_a_change(before, after)
      }
    }
  }
}

inline fn check_people(before: State, after: State, edit tx: Tx) {
  roles_stay = after.people.all_old_rows(before.people, _ => false)
  kept_roles_stay = tx.keeps_rule("a person's role never changes", roles_stay)
  proved require kept_roles_stay
}

// Each change to a score has just one event, so the later rules can start from the event.
inline fn check_history(before: State, after: State, edit tx: Tx) {
  history_stays = after.history.all_old_rows(before.history, _ => false)
  kept_history_stays = tx.keeps_rule("history is never rewritten", history_stays)
  proved require kept_history_stays

  all_recorded = after.scores.all_changes(
    before.scores,
    (id, _, _) => is_recorded(before, after, id, tx.user_id),
  )
    and after.bars.all_changes(
      before.bars,
      (id, _, _) => is_recorded(before, after, id, tx.user_id),
    )
    and after.corrections.all_changes(
      before.corrections,
      ((id, _), _, _) => is_recorded(before, after, id, tx.user_id),
    )
  kept_all_recorded =
    tx.keeps_rule("each change is in its score's history, under its author's name", all_recorded)
  proved require kept_all_recorded

  events_are_revisions = after.history.all_changes(before.history, ((id, revision), _, now) => {
    is_recorded(before, after, id, tx.user_id)
      and after.scores.get(id)?.revision == revision
      and now?.at == tx.now
  })

  kept_events_are_revisions = tx.keeps_rule(
    "an event is only added for a score's new revision, at the time of the change",
    events_are_revisions,
  )
  proved require kept_events_are_revisions
}

// Whether a change gave this score its next revision, and a new event for that.
fn is_recorded(before: State, after: State, id: Str, author: Str) -> Bool {
  score = after.scores.get(id) else return false
  key = (id, score.revision)
  score.revision - 1 == (before.scores.get(id)?.revision else 0)
    and not before.history.has(key)
    and after.history.get(key)?.by == author
}

inline fn check_outlines(before: State, after: State, role: Role?, edit tx: Tx) {
  editors_create =
    after.scores.all_changes(before.scores, (_, was, _) => was is not none or role == :editor)
  kept_editors_create = tx.keeps_rule("only an editor creates a score", editors_create)
  proved require kept_editors_create

  // Otherwise a staff could go to print without anyone having agreed it.
  staves_in_parts = after.scores.all_changes(before.scores, (_, was, new_score) => {
    now = new_score else return true
    was is not none
      or every staff in 1..now.staves.size + 1 { now.parts.any(part => part.has_staff(staff)) }
  })

  kept_staves_in_parts = tx.keeps_rule("every staff of a new score is in a part", staves_in_parts)
  proved require kept_staves_in_parts

  outlines_stay = after.scores.all_changes(before.scores, (_, old_score, new_score) => {
    was = old_score else return true
    now = new_score else return false
    now.title == was.title
      and now.staves == was.staves
      and now.parts.size == was.parts.size
      and every at, part in was.parts {
        now.parts[at].name == part.name and now.parts[at].staves == part.staves
      }
  })

  kept_outlines_stay =
    tx.keeps_rule("a score's title, staves and parts never change", outlines_stay)
  proved require kept_outlines_stay
}

inline fn check_corrections(before: State, after: State, role: Role?, edit tx: Tx) {
  findings_stay = after.corrections.all_changes(before.corrections, (_, earlier, later) => {
    was = earlier else return true
    now = later else return false
    now.finding == was.finding
  })

  kept_findings_stay =
    tx.keeps_rule("a correction is never removed, moved or reworded", findings_stay)
  proved require kept_findings_stay

  staves_stay = after.corrections.all_changes(before.corrections, (_, earlier, later) => {
    was = earlier else return true
    now = later else return false
    was.staves.all(on => now.progress_on(on.staff) is not none)
  })

  kept_staves_stay = tx.keeps_rule("a correction never loses a staff", staves_stay)
  proved require kept_staves_stay

  only_extensions_add = after.corrections.all_changes(
    before.corrections,
    ((id, _), earlier, later) => {
      was = earlier else return true
      now = later else return true
      now.staves.all(on => was.progress_on(on.staff) is not none)
        or (role == :proofreader and after.latest_event(id)?.change is some(:extended(_)))
    },
  )

  kept_only_extensions_add = tx.keeps_rule(
    "a correction gains a staff only when a proofreader extends it",
    only_extensions_add,
  )
  proved require kept_only_extensions_add

  // Otherwise no part would show it, and it could never be closed.
  staff_exists = after.corrections.all_changes(before.corrections, ((id, _), was, now) => {
    now is some(correction)
      and after.scores.get(id) is some(score)
      and correction.staves.all(on => {
        on.staff <= score.staves.size or was?.progress_on(on.staff) is not none
      })
  })

  kept_staff_exists = tx.keeps_rule("a correction is only put on its score's staves", staff_exists)
  proved require kept_staff_exists

  engravers_never_close = role != :engraver
    or after.corrections.all_changes(before.corrections, (_, was, later) => {
      now = later else return true
      now.staves.all(on => {
        on.status is not :closed or was?.progress_on(on.staff)?.status is some(:closed)
      })
    })

  kept_engravers_never_close =
    tx.keeps_rule("an engraver never closes a correction", engravers_never_close)
  proved require kept_engravers_never_close

  steps_follow_roles = after.corrections.all_changes(before.corrections, (_, was, later) => {
    now = later else return false
    now.staves.all(on => {
      match (was?.progress_on(on.staff)?.status, on.status) {
        (none | some(:resolved) | some(:closed), :open) => role == :proofreader
        (some(:open), :resolved) => role == :engraver
        (some(:resolved), :closed) => role == :proofreader
        (old_status, new_status) => old_status == new_status
      }
    })
  })

  kept_steps_follow_roles =
    tx.keeps_rule("each step of a correction is taken by its own role", steps_follow_roles)
  proved require kept_steps_follow_roles

  corrections_are_told = after.history.all_changes(before.history, ((id, revision), _, now) => {
    now is some(event) and audit.tells_of_correction(before, after, id, revision, event)
  })
    and after.corrections.all_changes(before.corrections, ((id, correction_id), _, _) => {
      after.latest_event(id)?.change.correction() == correction_id
    })

  kept_corrections_are_told =
    tx.keeps_rule("a correction changes just as the history says", corrections_are_told)
  proved require kept_corrections_are_told
}

inline fn check_bars(before: State, after: State, role: Role?, edit tx: Tx) {
  engravers_edit_bars = after.bars.all_changes(
    before.bars,
    (_, was, now) => was is none or (now is not none and role == :engraver),
  )
  kept_engravers_edit_bars =
    tx.keeps_rule("only an engraver inserts or deletes bars", engravers_edit_bars)
  proved require kept_engravers_edit_bars

  bars_are_told = after.history.all_changes(before.history, ((id, _), _, now) => {
    now is some(event) and audit.tells_of_bars(before, after, id, event)
  })

  kept_bars_are_told =
    tx.keeps_rule("bars are only inserted and deleted, just as the history says", bars_are_told)
  proved require kept_bars_are_told
}

// Agreeing parts, and releasing a score.
inline fn check_sign_off(before: State, after: State, role: Role?, edit tx: Tx) {
  proofreaders_agree = role == :proofreader
    or after.scores.all_changes(before.scores, (_, was, new_score) => {
      now = new_score else return true
      every at, part in now.parts {
        part.agreement is none or part.agreement == was?.parts.get(at)?.agreement
      }
    })

  kept_proofreaders_agree = tx.keeps_rule("only a proofreader agrees a part", proofreaders_agree)
  proved require kept_proofreaders_agree

  agreed_when_clean = after.scores.all_changes(before.scores, (id, old_score, new_score) => {
    now = new_score else return true
    was = old_score else return now.parts.all(part => part.agreement is none)
    every at, part in now.parts {
      part.agreement is none
        or part.agreement == was.parts.get(at)?.agreement
        or not after.has_unclosed_in(id, part)
    }
  })

  kept_agreed_when_clean =
    tx.keeps_rule("a part is only agreed with all of its corrections closed", agreed_when_clean)
  proved require kept_agreed_when_clean

  editors_release = after.scores.all_new_values(
    before.scores,
    score => score.released,
    stamp => stamp is none or role == :editor,
  )
  kept_editors_release = tx.keeps_rule("only an editor releases a score", editors_release)
  proved require kept_editors_release

  released_when_ready = after.scores.all_changes(before.scores, (id, _, now) => {
    score = now else return true
    score.released is none
      or (score.parts.all(part => part.agreement is not none) and after.unclosed_in_score(id) == 0)
  })

  kept_released_when_ready = tx.keeps_rule(
    "a released score has every part agreed and every correction closed",
    released_when_ready,
  )
  proved require kept_released_when_ready

  // This covers its bars and corrections too, since a change to those has to make a revision.
  release_is_final = after.scores.all_old_rows(before.scores, score => score.released is none)
  kept_release_is_final = tx.keeps_rule("a released score never changes", release_is_final)
  proved require kept_release_is_final

  sign_off_is_told = after.scores.all_changes(before.scores, (id, was, now) => {
    now is some(score)
      and after.latest_event(id) is some(event)
      and audit.tells_of_sign_off(was, score, event)
  })

  kept_sign_off_is_told = tx.keeps_rule(
    "an agreement or a release is in the history, and has its author's name",
    sign_off_is_told,
  )
  proved require kept_sign_off_is_told
}

// Outdated requests, and the revisions by which they're told from current ones.
inline fn check_revisions(before: State, after: State, edit tx: Tx) {
  renumbering_is_noted = after.bars.all_changes(before.bars, (id, _, _) => {
    after.scores.get(id) is some(score) and score.renumbered_in == score.revision
  })

  kept_renumbering_is_noted =
    tx.keeps_rule("a score knows when its bars last changed", renumbering_is_noted)
  proved require kept_renumbering_is_noted

  changes_are_remembered = after.scores.all_changes(before.scores, (_, old_score, new_score) => {
    was = old_score else return true
    now = new_score else return false
    (now.renumbered_in == now.revision or now.renumbered_in == was.renumbered_in)
      and every at, part in now.parts {
        part.changed_in == now.revision or part.changed_in == was.parts.get(at)?.changed_in
      }
  })

  kept_changes_are_remembered =
    tx.keeps_rule("a score never forgets when its bars or a part changed", changes_are_remembered)
  proved require kept_changes_are_remembered

  all_up_to_date = after.history.all_changes(before.history, ((id, _), _, now) => {
    now is some(event) and audit.is_up_to_date(before, id, event)
  })

  kept_all_up_to_date =
    tx.keeps_rule("nobody acts on something that changed after they looked", all_up_to_date)
  proved require kept_all_up_to_date
}

// Which parts a change outdates, and takes the agreement from.
inline fn check_cancellations(before: State, after: State, edit tx: Tx) {
  changes_cancel = after.bars.all_changes(before.bars, (id, _, _) => {
    after.scores.get(id) is some(score) and score.parts.all(part => is_touched(score, part))
  })
    and after.corrections.all_changes(before.corrections, ((id, _), was, now) => {
      after.scores.get(id) is some(score)
        and now is some(correction)
        and correction.staves.all(on => {
          was?.progress_on(on.staff) == on
            or score.parts.all(part => is_touched(score, part) or not part.staves.has(on.staff))
        })
    })

  kept_changes_cancel =
    tx.keeps_rule("a change cancels the agreement on every part that it touches", changes_cancel)
  proved require kept_changes_cancel

  others_are_spared = after.scores.all_changes(before.scores, (id, old_score, new_score) => {
    was = old_score else return true
    new_score is some(now)
      and after.latest_event(id) is some(event)
      and audit.spares_other_parts(after, id, was, now, event)
  })

  kept_others_are_spared =
    tx.keeps_rule("a change leaves the parts that it doesn't touch alone", others_are_spared)
  proved require kept_others_are_spared

  cancellations_are_told = after.scores.all_changes(before.scores, (id, was, now) => {
    now is some(score)
      and after.latest_event(id) is some(event)
      and audit.tells_of_cancellations(was, score, event)
  })

  kept_cancellations_are_told =
    tx.keeps_rule("an event lists just the agreements that it canceled", cancellations_are_told)
  proved require kept_cancellations_are_told
}

fn is_touched(score: Score, part: Part) -> Bool {
  part.agreement is none and part.changed_in == score.revision
}

// What the claims in bars.stet take for granted: bars have their own ids, and each correction's
// anchor came from its own score's bars.
spec fn State.has_sound_anchors(self) -> Bool {
  (every id: Text {
    if @bars.row(id) is some(bars) { bars.is_sound() }
  })
    and every key: (Text, Text) {
      if @corrections.row(key) is some(correction) {
        @bars.row(key.0) is some(bars) and bars.knows(correction.finding.anchor)
      }
    }
}

// An unclosed correction is never in an agreed part or a released score. This reads the corrections
// themselves, and not the index that the code and the rules count by.
spec fn State.is_honestly_signed_off(self) -> Bool {
  every key: (Text, Text) {
    if @corrections.row(key) is some(correction) and correction.status() is not :closed {
      @scores.row(key.0) is some(score) and score.released is none and every part in score.parts {
        part.agreement is none or correction.is_closed_on(part.staves)
      }
    }
  }
}

pub proof fn new_state_is_valid() {
  claim State {}.has_sound_anchors() and State {}.is_honestly_signed_off()
  claim audit.remembers_its_history(State {})
}
