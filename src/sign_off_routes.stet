// Agreeing a score's parts, and releasing it for printing.
import error
import json { Json }
import server/http { Request, Response, SignedIn }
import server/saved_state { Tx }
import server/verbs { Verbs }
import ./access
import ./audit
import ./history { Agreement, Revision }
import ./score { PartNumber }
import ./state { database, State }
import ./views

pub fn add_routes(edit router: http.Router<Text>) {
  router.write("POST /scores/:id/parts/:number/agree", agree)
  router.write("POST /scores/:id/release", release)
}

data Seen is Json { revision: Revision }

fn agree(
  caller: SignedIn<Text>,
  request: Request,
  id: Str,
  number: PartNumber,
  seen: Seen,
) -> Response {
  database.write(request, caller, (state, tx) => {
    access.permit(state, tx, :agree)
    agree_part(edit state, tx, id, number, seen)
    http.json_of(200, views.score_view(state, tx.members, id))
  })
}

spec fn can_agree(state: State, id: Str, number: PartNumber, seen: Seen) -> Bool {
  state.scores.row(id) is some(score)
    and score.released is none
    and score.parts.get(number - 1) is some(part)
    and part.agreement is none
    and part.changed_in <= seen.revision <= score.revision
    and every correction_id: Text {
      if state.corrections.row((id, correction_id)) is some(found) {
        found.is_closed_on(part.staves)
      }
    }
}

fn agree_part(edit state: State, tx: Tx, id: Str, number: PartNumber, seen: Seen) {
  claim succeeds == can_agree(old state, id, number, seen)
  claim if succeeds {
    audit.new_event(old state, state, id) is some(event)
      and event.seen == seen.revision
      and event.change is :agreed(agreement)
      and agreement.part == number
  }

  var score = state.score_to_change(id)
  score.agree(number, seen.revision, tx.user_id, tx.now)
  if state.has_unclosed_in(id, score.part(number)) {
    fail error.conflict(
      "part {number} has corrections that aren't closed",
      code: "unclosed_corrections",
    )
  }

  state.record(tx, id, score, :agreed(Agreement { part: number }), seen.revision)
}

fn release(caller: SignedIn<Text>, request: Request, id: Str, seen: Seen) -> Response {
  database.write(request, caller, (state, tx) => {
    access.permit(state, tx, :release)
    release_score(edit state, tx, id, seen)
    http.json_of(200, views.score_view(state, tx.members, id))
  })
}

// This reads the corrections themselves, and not the index that the code and the rules count by.
spec fn is_fit_to_print(state: State, id: Str) -> Bool {
  state.scores.row(id) is some(score)
    and score.released is none
    and (every part in score.parts { part.agreement is not none })
    and every correction_id: Text {
      if state.corrections.row((id, correction_id)) is some(found) {
        every on in found.staves { on.status is :closed }
      }
    }
}

fn release_score(edit state: State, tx: Tx, id: Str, seen: Seen) {
  claim succeeds
    == (is_fit_to_print(old state, id) and (old state).scores.row(id)?.revision == seen.revision)
  claim if succeeds { state.scores.row(id)?.released is not none }
  claim if succeeds {
    audit.new_event(old state, state, id) is some(event)
      and event.seen == seen.revision
      and event.change is :released
  }

  var score = state.score_to_change(id)

  // A release is about the whole score, so any change outdates it.
  score.check_seen(seen.revision, changed_in: score.revision)
  if state.unclosed_in_score(id) > 0 {
    fail error.conflict(
      "the score has corrections that aren't closed",
      code: "unclosed_corrections",
    )
  }

  score.release(tx.user_id, tx.now)
  state.record(tx, id, score, :released, seen.revision)
}
