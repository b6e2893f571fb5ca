// Reading the history of a score, or of one of its corrections.
import server/http { Later, Request, SignedIn }
import server/store
import server/verbs { Verbs }
import ./history { Event }
import ./query
import ./state { database, State }
import ./views { EventView, Page, Paging }

pub fn add_routes(edit router: http.Router<Text>) {
  router.read("GET /scores/:id/history", list_for_score)
  router.read("GET /scores/:id/corrections/:correction_id/history", list_for_correction)
}

fn list_for_score(
  _: SignedIn<Text>,
  request: Request,
  id: Str,
  sent: Later<Paging>,
) -> Page<EventView> {
  paging = query.read_strict(request, sent)
  database.read(request, state => {
    _ = state.score(id)
    page_of(state, state.history.all().under(id), paging)
  })
}

fn list_for_correction(
  _: SignedIn<Text>,
  request: Request,
  id: Str,
  correction_id: Str,
  sent: Later<Paging>,
) -> Page<EventView> {
  paging = query.read_strict(request, sent)
  database.read(request, state => {
    _ = state.correction(id, correction_id)
    page_of(state, state.history.all_with_key(it => it.correction, correction_id), paging)
  })
}

fn page_of<Order: store.Order<(Text, Int), Event, store.InMemory>>(
  state: State,
  take events: store.Iter<(Text, Int), Event, store.InMemory, Order>,
  paging: Paging,
) -> Page<EventView> {
  page = events.page(paging.from, paging.limit, ((_, revision), event) => {
    views.event_view(state, revision, event)
  })

  Page { items: page.items, next: page.next }
}
