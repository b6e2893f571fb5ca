// Raising a correction.
import json { Json }
import server/http { Created, Reply, Request, Response, SignedIn }
import server/saved_state { Tx }
import server/verbs { Verbs }
import ./access
import ./audit
import ./bars { BarNumber }
import ./correction { Correction, Finding, Remark }
import ./facts
import ./history { Raising, Revision, Stamp }
import ./score { StaffList, StaffNumber }
import ./spans { Span }
import ./state { database, State }
import ./views

pub fn add_routes(edit router: http.Router<Text>) {
  router.write("POST /scores/:id/corrections", create)
}

data NewCorrection is Json {
  revision: Revision,
  staff: StaffNumber? = none,
  staves: StaffList? = none,
  first_bar: BarNumber,
  last_bar: BarNumber,
  text: Remark,
} where (staff is none) != (staves is none), "must have either staff or staves"

fn NewCorrection.sorted_staves(self) -> List<StaffNumber> {
  claim every staff: StaffNumber { result.has(staff) == @names(staff) }
  claim every at in 1..result.size { result[at - 1] < result[at] }

  if @staves is some(staves) { return staves.sorted() }
  [@staff else panic("it has either staff or staves")]
}

spec fn NewCorrection.names(self, staff: StaffNumber) -> Bool {
  @staff == staff or (@staves is some(staves) and staves.has(staff))
}

fn create(caller: SignedIn<Text>, request: Request, id: Str, new: NewCorrection) -> Response {
  database.write(request, caller, (state, tx) => {
    access.permit(state, tx, :raise)
    correction_id = tx.new_id()
    raise(edit state, tx, id, correction_id, new)
    Created(views.find_correction(state, id, correction_id)).respond()
  })
}

spec fn can_raise(state: State, id: Str, new: NewCorrection) -> Bool {
  state.scores.row(id) is some(score)
    and score.released is none
    and score.renumbered_in <= new.revision <= score.revision
    and (every staff: StaffNumber {
      if new.names(staff) { staff <= score.staves.size }
    })
    and state.bars.row(id) is some(bars)
    and new.first_bar <= new.last_bar <= bars.count()
}

fn raise(edit state: State, tx: Tx, id: Str, correction_id: Str, new: NewCorrection) {
  claim succeeds == can_raise(old state, id, new)
  claim if succeeds { audit.new_event(old state, state, id)?.seen == new.revision }

  // It's pinned to the bars that were asked for, and they still have the numbers that were seen.
  claim if succeeds {
    (old state).scores.row(id) is some(was) and was.renumbered_in <= new.revision
  }

  claim if succeeds {
    state.bars.row(id) is some(bars)
      and state.corrections.row((id, correction_id)) is some(raised)
      and (every staff: StaffNumber {
        new.names(staff) == any on in raised.staves { on.staff == staff }
      })
      and raised.finding.text == new.text
      and if bars.is_sound() {
        every number: Int {
          bars.points_at(raised.finding.anchor, number) == (new.first_bar <= number <= new.last_bar)
        }
      }
  }

  var score = state.score_to_change(id)
  score.check_seen(new.revision, score.renumbered_in)
  staves = new.sorted_staves()
  spec earlier = score
  score.touch_staves(staves)
  span = Span { first: new.first_bar, last: new.last_bar }
  finding = Finding {
    anchor: state.bars_of(id).pin(new.first_bar, new.last_bar),
    text: new.text,
    raised: Stamp { revision: score.revision, by: tx.user_id, at: tx.now },
    original_bars: span,
  }

  correction = Correction(finding, staves)
  raising = Raising {
    correction: correction_id,
    staff: correction.lowest_staff(),
    staves: correction.listing(staves),
    bars: span,
  }

  // For the rules' proofs.
  prove facts.are_all_on(staves, :raised(raising), correction, earlier, score)
  state.corrections.insert((id, correction_id), correction)
  state.record(tx, id, score, :raised(raising), new.revision)
}
