// Creating scores, and looking them up.
import json { Json }
import server/http { Created, Later, Reply, Request, Response, SignedIn }
import server/saved_state { Tx }
import server/verbs { Verbs }
import ./access
import ./bars { BarCount }
import ./query
import ./score { max_parts, max_staves, Name, Part, Score, StaffNumber }
import ./state { State, database }
import ./views { Page, Paging, ScoreView }

pub fn add_routes(edit router: http.Router<Text>) {
  router.read("GET /scores", list)
  router.read("GET /scores/:id", show)

  // The largest outline is more than the usual body.
  router.with(http.Options { max_body: 2_000_000 }, group => group.write("POST /scores", create))
}

data NewPart { name: Name, staves: List<StaffNumber> }
type Staves = List<Name> where 1 <= it.size <= max_staves
type NewParts = List<NewPart> where 1 <= it.size <= max_parts
data NewScore is Json { title: Name, bars: BarCount, staves: Staves, parts: NewParts }

fn create(caller: SignedIn<Text>, request: Request, new: NewScore) -> Response {
  database.write(request, caller, (state, tx) => {
    access.permit(state, tx, :create_score)
    id = tx.new_id()
    create_score(edit state, tx, id, new)
    Created(views.score_view(state, tx.members, id)).respond()
  })
}

spec fn can_create(new: NewScore) -> Bool {
  (every part in new.parts {
    not part.staves.is_empty()
      and part.staves.all_distinct(staff => staff)
      and every staff in part.staves { staff <= new.staves.size }
  })
    and every staff in 1..new.staves.size + 1 {
      new.parts.any(part => part.staves.any(own => own == staff))
    }
}

fn create_score(edit state: State, tx: Tx, id: Str, new: NewScore) {
  claim succeeds == can_create(new)

  // It's the score that was sent. If a part were left out, printing wouldn't wait for it.
  claim if succeeds {
    state.scores.row(id) is some(score)
      and state.bars.row(id)?.count() == new.bars
      and score.title == new.title
      and score.staves == new.staves
      and score.parts.size == new.parts.size
      and every at, part in new.parts {
        score.parts[at].name == part.name and score.parts[at].staves == part.staves
      }
  }

  parts = new.parts.map(part => Part { name: part.name, staves: part.staves })
  state.add_score(tx, id, Score(new.title, new.staves, parts), new.bars)
}

fn show(_: SignedIn<Text>, request: Request, id: Str) -> ScoreView {
  accounts = database.members()
  database.read(request, state => views.score_view(state, accounts, id))
}

data Summary is Json { id: Text, title: Text, is_released: Bool }

fn list(_: SignedIn<Text>, request: Request, sent: Later<Paging>) -> Page<Summary> {
  paging = query.read_strict(request, sent)
  database.read(request, state => {
    page = state.scores.all().page(paging.from, paging.limit, (id, score) => Summary {
      id,
      title: score.title,
      is_released: score.released is not none,
    })

    Page { items: page.items, next: page.next }
  })
}
