// Inserting and deleting bars. Corrections aren't touched, since their anchors follow their bars.
import json { Json }
import server/http { Request, Response, SignedIn }
import server/saved_state { Tx }
import server/verbs { Verbs }
import ./access
import ./audit
import ./bars { BarCount, BarNumber }
import ./history { Revision }
import ./spans { Span }
import ./state { database, State }
import ./views

pub fn add_routes(edit router: http.Router<Text>) {
  router.write(
    "POST /scores/:id/bars/insert",
    (caller: SignedIn<Text>, request: Request, id: Str, wanted: BarEdit) => {
      edit_bars(caller, request, id, :insert, wanted)
    },
  )

  router.write(
    "POST /scores/:id/bars/delete",
    (caller: SignedIn<Text>, request: Request, id: Str, wanted: BarEdit) => {
      edit_bars(caller, request, id, :delete, wanted)
    },
  )
}

type Kind = insert | delete

// `at` is the first bar to be deleted, or the number that the first new bar is to have.
data BarEdit is Json { revision: Revision, at: BarNumber, count: BarCount }

fn edit_bars(
  caller: SignedIn<Text>,
  request: Request,
  id: Str,
  kind: Kind,
  wanted: BarEdit,
) -> Response {
  database.write(request, caller, (state, tx) => {
    access.permit(state, tx, :edit_bars)
    change_bars(edit state, tx, id, kind, wanted)
    http.json_of(200, views.score_view(state, tx.members, id))
  })
}

spec fn can_change_bars(state: State, id: Str, kind: Kind, wanted: BarEdit) -> Bool {
  state.scores.row(id) is some(score)
    and score.released is none
    and score.renumbered_in <= wanted.revision <= score.revision
    and state.bars.row(id) is some(bars)
    and match kind {
      :insert => wanted.at <= bars.count() + 1 and bars.count() + wanted.count <= 10_000
      :delete => wanted.at + wanted.count - 1 <= bars.count() and wanted.count < bars.count()
    }
}

// It's inline so that the proofs of the rules read its body, and not just its claims.
inline fn change_bars(edit state: State, tx: Tx, id: Str, kind: Kind, wanted: BarEdit) {
  claim succeeds == can_change_bars(old state, id, kind, wanted)

  // The event is what was asked for, and the rules hold the bars to the event.
  claim if succeeds {
    audit.new_event(old state, state, id) is some(event)
      and event.seen == wanted.revision
      and (kind, event.change) is (:insert, :bars_inserted(span)) | (:delete, :bars_deleted(span))
      and span.first == wanted.at
      and span.last == wanted.at + wanted.count - 1
  }

  var score = state.score_to_change(id), bars = state.bars_of(id)
  score.renumber(wanted.revision)
  span = Span { first: wanted.at, last: wanted.at + wanted.count - 1 }
  match kind {
    :insert => {
      bars.insert(wanted.at, wanted.count)
      state.record(tx, id, score, :bars_inserted(span), wanted.revision)
    }
    :delete => {
      bars.delete(wanted.at, wanted.count)
      deleted_bars = state.bars_of(id).pin(span.first, span.last)
      state.record(tx, id, score, :bars_deleted(span), wanted.revision, deleted_bars)
    }
  }

  state.bars.put(id, bars)
}
