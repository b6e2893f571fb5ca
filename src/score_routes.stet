// Creating scores, and looking them up.
import json { Json }
import server/http { Created, Reply, Request, Response, SignedIn }
import server/verbs { Verbs }
import ./access
import ./bars { BarCount }
import ./score { max_parts, max_staves, Name, Part, Score, StaffNumber }
import ./state { database }
import ./views { EventView, Page, Paging, ScoreView }

pub fn add_routes(edit router: http.Router<Text>) {
  router.read("GET /scores", list)
  router.read("GET /scores/:id", show)
  router.read("GET /scores/:id/history", show_history)

  // The largest outline is more than the usual body.
  router.with(http.Options { max_body: 2_000_000 }, group => group.write("POST /scores", create))
}

data NewPart { name: Name, staves: List<StaffNumber> }
type Staves = List<Name> where 1 <= it.size <= max_staves
type NewParts = List<NewPart> where 1 <= it.size <= max_parts
data NewScore is Json { title: Name, bars: BarCount, staves: Staves, parts: NewParts }

fn create(caller: SignedIn<Text>, request: Request, new: NewScore) -> Response {
  database.write(request, caller, (state, tx) => {
    access.permit(state, tx, :create_score)
    parts = new.parts.map(part => Part { name: part.name, staves: part.staves })
    id = tx.new_id()
    state.add_score(tx, id, Score(new.title, new.staves, parts), new.bars)
    Created(views.score_view(state, id)).respond()
  })
}

fn show(_: SignedIn<Text>, request: Request, id: Str) -> ScoreView {
  database.read(request, state => views.score_view(state, id))
}

data Summary is Json { id: Text, title: Text, is_released: Bool }

fn list(_: SignedIn<Text>, request: Request, paging: Paging) -> Page<Summary> {
  database.read(request, state => {
    page = state.scores.all().page(paging.from, paging.limit, (id, score) => Summary {
      id,
      title: score.title,
      is_released: score.released is not none,
    })

    Page { items: page.items, next: page.next }
  })
}

fn show_history(_: SignedIn<Text>, request: Request, id: Str, paging: Paging) -> Page<EventView> {
  database.read(request, state => {
    _ = state.score(id)
    page = state.history.all().under(id).page(paging.from, paging.limit, ((_, revision), event) => {
      views.event_view(state, revision, event)
    })

    Page { items: page.items, next: page.next }
  })
}
