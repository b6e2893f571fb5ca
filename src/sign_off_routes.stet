// Agreeing a score's parts.
import error
import json { Json }
import server/http { Request, Response, SignedIn }
import server/verbs { Verbs }
import ./access
import ./history { Agreement, Revision }
import ./score { PartNumber }
import ./state { database }
import ./views

pub fn add_routes(edit router: http.Router<Text>) {
  router.write("POST /scores/:id/parts/:number/agree", agree)
}

data Seen is Json { revision: Revision }

fn agree(
  caller: SignedIn<Text>,
  request: Request,
  id: Str,
  number: PartNumber,
  seen: Seen,
) -> Response {
  database.write(request, caller, (state, tx) => {
    access.permit(state, tx, :agree)
    var score = state.score(id)
    score.agree(number, seen.revision, tx.user_id, tx.now)
    if state.unclosed_in_part(id, score.part(number)) > 0 {
      fail error.conflict(
        "part {number} has corrections that aren't closed",
        code: "unclosed_corrections",
      )
    }

    state.record(tx, id, score, :agreed(Agreement { part: number }))
    http.json_of(200, views.score_view(state, id))
  })
}
