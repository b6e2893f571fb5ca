// Resolving, closing and reopening a correction.
import json { Json }
import server/http { Request, Response, SignedIn }
import server/saved_state { Tx }
import server/verbs { Verbs }
import ./access
import ./audit
import ./correction { Correction, Remark, Step }
import ./facts
import ./history { Change, Handling, Revision }
import ./score { StaffList }
import ./state { database, State }
import ./views

pub fn add_routes(edit router: http.Router<Text>) {
  router.write("POST /scores/:id/corrections/:correction_id/:step", take_step)
}

data StepTaken is Json { revision: Revision, staves: StaffList? = none, note: Remark? = none }

fn take_step(
  caller: SignedIn<Text>,
  request: Request,
  id: Str,
  correction_id: Str,
  step: Step,
  taken: StepTaken,
) -> Response {
  database.write(request, caller, (state, tx) => {
    access.permit(state, tx, action_for(step))
    step_correction(edit state, tx, id, correction_id, step, taken)
    http.json_of(200, views.find_correction(state, id, correction_id))
  })
}

table action_for(step: Step) -> access.Action {
  :resolve => :resolve
  :close   => :close
  :reopen  => :reopen
}

spec fn staves_can_step(correction: Correction, step: Step, taken: StepTaken) -> Bool {
  if taken.staves is some(named) {
    (every staff in named {
      any on in correction.staves { on.staff == staff }
    })
      and every on in correction.staves {
        if named.has(on.staff) { on.can_take(step) and on.changed_in <= taken.revision }
      }
  } else {
    (any on in correction.staves { on.can_take(step) })
      and every on in correction.staves { on.changed_in <= taken.revision }
  }
}

spec fn can_step(state: State, id: Str, correction_id: Str, step: Step, taken: StepTaken) -> Bool {
  state.scores.row(id) is some(score)
    and score.released is none
    and state.corrections.row((id, correction_id)) is some(correction)
    and staves_can_step(correction, step, taken)
    and (every on in correction.staves {
      if on.can_take(step) and (taken.staves?.has(on.staff) else true) {
        on.staff <= score.staves.size
      }
    })
    and correction.finding.raised.revision <= taken.revision <= score.revision
    and state.is_uncut_after(id, correction.finding.anchor, taken.revision)
}

fn step_correction(
  edit state: State,
  tx: Tx,
  id: Str,
  correction_id: Str,
  step: Step,
  taken: StepTaken,
) {
  claim succeeds == can_step(old state, id, correction_id, step, taken)

  // The event is what was asked for, and the rules hold the correction to the event.
  claim if succeeds {
    audit.new_event(old state, state, id) is some(event)
      and event.seen == taken.revision
      and (step, event.change) is (:resolve, :resolved(told))
        | (:close, :closed(told))
        | (:reopen, :reopened(told))
      and told.correction == correction_id
      and told.note == taken.note
      and (old state).corrections.row((id, correction_id)) is some(was)
      and every on in was.staves {
        event.change.is_on(on.staff) == (taken.staves?.has(on.staff) else on.can_take(step))
      }
  }

  var score = state.score_to_change(id), correction = state.correction(id, correction_id)
  score.check_seen(taken.revision, correction.changed_in(taken.staves))
  state.check_no_bars_lost(id, correction, taken.revision)
  staves = correction.staves_for(step, taken.staves)
  spec earlier = score
  score.touch_staves(staves)
  correction.take_step(step, staves, score.revision)
  handling = Handling {
    correction: correction_id,
    staves: correction.listing(staves),
    note: taken.note,
  }

  change: Change = match step {
    :resolve => :resolved(handling)
    :close => :closed(handling)
    :reopen => :reopened(handling)
  }

  // For the rules' proofs.
  prove facts.are_all_on(staves, change, correction, earlier, score)
  state.corrections.put((id, correction_id), correction)
  state.record(tx, id, score, change, taken.revision)
}
