// Extending a correction to more staves.
import json { Json }
import server/http { Request, Response, SignedIn }
import server/saved_state { Tx }
import server/verbs { Verbs }
import ./access
import ./audit
import ./correction { Remark }
import ./facts
import ./history { Extension, Revision }
import ./score { StaffList, StaffNumber }
import ./state { database, State }
import ./views

pub fn add_routes(edit router: http.Router<Text>) {
  router.write("POST /scores/:id/corrections/:correction_id/extend", extend)
}

data MoreStaves is Json { revision: Revision, staves: StaffList, note: Remark? = none }

fn extend(
  caller: SignedIn<Text>,
  request: Request,
  id: Str,
  correction_id: Str,
  more: MoreStaves,
) -> Response {
  database.write(request, caller, (state, tx) => {
    access.permit(state, tx, :extend)
    extend_correction(edit state, tx, id, correction_id, more)
    http.json_of(200, views.find_correction(state, id, correction_id))
  })
}

spec fn can_extend(state: State, id: Str, correction_id: Str, more: MoreStaves) -> Bool {
  state.scores.row(id) is some(score)
    and score.released is none
    and state.corrections.row((id, correction_id)) is some(correction)
    and (every staff in more.staves { staff <= score.staves.size })
    and (every on in correction.staves { not more.staves.has(on.staff) })
    and correction.finding.raised.revision <= more.revision <= score.revision
    and state.is_uncut_after(id, correction.finding.anchor, more.revision)
}

fn extend_correction(edit state: State, tx: Tx, id: Str, correction_id: Str, more: MoreStaves) {
  claim succeeds == can_extend(old state, id, correction_id, more)

  // The event is what was asked for, and the rules hold the correction to the event.
  claim if succeeds {
    audit.new_event(old state, state, id) is some(event)
      and event.seen == more.revision
      and event.change is :extended(told)
      and told.correction == correction_id
      and told.note == more.note
      and every staff: StaffNumber { told.staves.has(staff) == more.staves.has(staff) }
  }

  var score = state.score_to_change(id), correction = state.correction(id, correction_id)
  score.check_seen(more.revision, correction.finding.raised.revision)
  state.check_no_bars_lost(id, correction, more.revision)
  staves = more.staves.sorted()
  spec earlier = score
  spec was = correction
  score.touch_staves(staves)
  correction.extend(staves, score.revision)
  extension = Extension { correction: correction_id, staves, note: more.note }

  // For the rules' proofs.
  prove facts.are_all_on(extension.staves, :extended(extension), correction, earlier, score)
  prove facts.has_gained(was, correction, extension.staves, score.revision)
  prove facts.spares_agreed_parts(was, correction, score)
  state.corrections.put((id, correction_id), correction)
  state.record(tx, id, score, :extended(extension), more.revision)
}
