// Looking corrections up. raise_routes, extend_routes and step_routes change them.
import bitset { BitSet }
import format
import server/http { Later, Request, SignedIn }
import server/verbs { Verbs }
import ./correction { Progress, Status }
import ./query
import ./score { PartNumber, StaffNumber }
import ./state { database }
import ./views { CorrectionView, Page, Paging }

pub fn add_routes(edit router: http.Router<Text>) {
  router.read("GET /scores/:id/corrections", list)
  router.read("GET /scores/:id/corrections/:correction_id", show)
}

fn show(_: SignedIn<Text>, request: Request, id: Str, correction_id: Str) -> CorrectionView {
  database.read(request, state => views.find_correction(state, id, correction_id))
}

data Wanted is http.Query {
  part: PartNumber? = none,
  staff: StaffNumber? = none,
  status: List<Status> = [],
  paging: format.Flat<Paging>,
}

// `in_part` is the staves of the part that's wanted, if one is.
fn Wanted.passes(self, on: Progress, in_part: BitSet?) -> Bool {
  if in_part is some(staves) and not staves.has(on.staff) { return false }
  if @staff is some(staff) and staff != on.staff { return false }
  @status.is_empty() or @status.has(on.status)
}

fn list(_: SignedIn<Text>, request: Request, id: Str, sent: Later<Wanted>) -> Page<CorrectionView> {
  wanted = query.read_strict(request, sent)
  paging = wanted.paging.value
  database.read(request, state => {
    score = state.score(id)
    bars = state.bars_of(id)
    in_part = if wanted.part is some(number) { some(score.part(number).staff_set()) } else { none }
    if wanted.staff is some(staff) { score.check_staff(staff) }
    page = state.corrections.all()
      .under(id)
      .page(paging.from, paging.limit, ((_, correction_id), correction) => {
        if not correction.staves.any(on => wanted.passes(on, in_part)) { return none }
        views.correction_view(state, score, bars, correction_id, correction)
      })

    Page { items: page.items, next: page.next }
  })
}
