// Inserting and deleting bars. Corrections aren't touched, since their anchors follow their bars.
import json { Json }
import server/http { Request, Response, SignedIn }
import server/verbs { Verbs }
import ./access
import ./bars { BarCount, BarNumber }
import ./history { Revision }
import ./spans { Span }
import ./state { database, State }
import ./views

pub fn add_routes(edit router: http.Router<Text>) {
  router.write(
    "POST /scores/:id/bars/insert",
    (caller: SignedIn<Text>, request: Request, id: Str, wanted: BarEdit) => {
      edit_bars(caller, request, id, :insert, wanted)
    },
  )

  router.write(
    "POST /scores/:id/bars/delete",
    (caller: SignedIn<Text>, request: Request, id: Str, wanted: BarEdit) => {
      edit_bars(caller, request, id, :delete, wanted)
    },
  )
}

type Kind = insert | delete

// `at` is the first bar to be deleted, or the number that the first new bar is to have.
data BarEdit is Json { revision: Revision, at: BarNumber, count: BarCount }

fn edit_bars(
  caller: SignedIn<Text>,
  request: Request,
  id: Str,
  kind: Kind,
  wanted: BarEdit,
) -> Response {
  database.write(request, caller, (state, tx) => {
    access.permit(state, tx, :edit_bars)
    var score = state.score_to_change(id), bars = state.bars_of(id)
    score.renumber(wanted.revision)
    span = Span { first: wanted.at, last: wanted.at + wanted.count - 1 }
    match kind {
      :insert => {
        bars.insert(wanted.at, wanted.count)
        state.record(tx, id, score, :bars_inserted(span), wanted.revision)
      }
      :delete => {
        bars.delete(wanted.at, wanted.count)
        deleted_bars = state.bars_of(id).pin(span.first, span.last)
        state.record(tx, id, score, :bars_deleted(span), wanted.revision, deleted_bars)
      }
    }

    state.bars.put(id, bars)
    http.json_of(200, views.score_view(state, id))
  })
}
