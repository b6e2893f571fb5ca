// Raising and extending corrections, taking them through their steps, and looking them up.
import bitset { BitSet }
import error
import json { Json }
import server/http { Created, Later, Reply, Request, Response, SignedIn }
import server/saved_state { Tx }
import server/verbs { Verbs }
import ./access
import ./audit
import ./bars { BarNumber }
import ./correction { Correction, Finding, Progress, Remark, Status, Step }
import ./history { Change, Extension, Handling, Raising, Revision, Stamp }
import ./query
import ./score { PartNumber, StaffList, StaffNumber }
import ./spans { Span }
import ./state { database, State }
import ./views { CorrectionView, EventView, Page, PageSize, Paging }

pub fn add_routes(edit router: http.Router<Text>) {
  router.read("GET /scores/:id/corrections", list)
  router.write("POST /scores/:id/corrections", create)
  router.read("GET /scores/:id/corrections/:correction_id", show)
  router.read("GET /scores/:id/corrections/:correction_id/history", show_history)
  router.write("POST /scores/:id/corrections/:correction_id/extend", extend)
  router.write("POST /scores/:id/corrections/:correction_id/:step", take_step)
}

data NewCorrection is Json {
  revision: Revision,
  staff: StaffNumber? = none,
  staves: StaffList? = none,
  first_bar: BarNumber,
  last_bar: BarNumber,
  text: Remark,
} where (staff is none) != (staves is none), "must have either staff or staves"

fn NewCorrection.sorted_staves(self) -> List<StaffNumber> {
  claim every staff: StaffNumber { result.has(staff) == @names(staff) }
  claim every at in 1..result.size { result[at - 1] < result[at] }

  if @staves is some(staves) { return staves.sorted() }
  [@staff else panic("it has either staff or staves")]
}

spec fn NewCorrection.names(self, staff: StaffNumber) -> Bool {
  @staff == staff or (@staves is some(staves) and staves.has(staff))
}

fn create(caller: SignedIn<Text>, request: Request, id: Str, new: NewCorrection) -> Response {
  database.write(request, caller, (state, tx) => {
    access.permit(state, tx, :raise)
    correction_id = tx.new_id()
    raise(edit state, tx, id, correction_id, new)
    Created(views.find_correction(state, id, correction_id)).respond()
  })
}

spec fn can_raise(state: State, id: Str, new: NewCorrection) -> Bool {
  state.scores.row(id) is some(score)
    and score.released is none
    and score.renumbered_in <= new.revision <= score.revision
    and (every staff: StaffNumber {
      if new.names(staff) { staff <= score.staves.size }
    })
    and state.bars.row(id) is some(bars)
    and new.first_bar <= new.last_bar <= bars.count()
}

fn raise(edit state: State, tx: Tx, id: Str, correction_id: Str, new: NewCorrection) {
  claim succeeds == can_raise(old state, id, new)
  claim if succeeds { audit.new_event(old state, state, id)?.seen == new.revision }

  // It's pinned to the bars that were asked for, and they still have the numbers that were seen.
  claim if succeeds {
    (old state).scores.row(id) is some(was) and was.renumbered_in <= new.revision
  }

  claim if succeeds {
    state.bars.row(id) is some(bars)
      and state.corrections.row((id, correction_id)) is some(raised)
      and (every staff: StaffNumber {
        new.names(staff) == any on in raised.staves { on.staff == staff }
      })
      and raised.finding.text == new.text
      and if bars.is_sound() {
        every number: Int {
          bars.points_at(raised.finding.anchor, number) == (new.first_bar <= number <= new.last_bar)
        }
      }
  }

  var score = state.score_to_change(id)
  score.check_seen(new.revision, score.renumbered_in)
  staves = new.sorted_staves()
  spec earlier = score
  score.touch_staves(staves)
  span = Span { first: new.first_bar, last: new.last_bar }
  finding = Finding {
    anchor: state.bars_of(id).pin(new.first_bar, new.last_bar),
    text: new.text,
    raised: Stamp { revision: score.revision, by: tx.user_id, at: tx.now },
    original_bars: span,
  }

  correction = Correction(finding, staves)

  // For the rules' proofs: the correction, the event and the touched parts have the same staves.
  prove every staff in staves {
    any on in correction.staves { on.staff == staff }
  }

  prove every on in correction.staves {
    every part in score.parts {
      if part.staves.has(on.staff) { part.agreement is none and part.changed_in == score.revision }
    }
  }

  raising = Raising {
    correction: correction_id,
    staff: correction.lowest_staff(),
    staves: correction.listing(staves),
    bars: span,
  }

  prove every on in correction.staves { Change.raised(raising).is_on(on.staff) }
  prove every at, part in score.parts {
    part.staves == earlier.parts[at].staves
      and (part.changed_in == score.revision or part.changed_in == earlier.parts[at].changed_in)
  }

  state.corrections.insert((id, correction_id), correction)
  state.record(tx, id, score, :raised(raising), new.revision)
}

data MoreStaves is Json { revision: Revision, staves: StaffList, note: Remark? = none }

fn extend(
  caller: SignedIn<Text>,
  request: Request,
  id: Str,
  correction_id: Str,
  more: MoreStaves,
) -> Response {
  database.write(request, caller, (state, tx) => {
    access.permit(state, tx, :extend)
    extend_correction(edit state, tx, id, correction_id, more)
    http.json_of(200, views.find_correction(state, id, correction_id))
  })
}

spec fn can_extend(state: State, id: Str, correction_id: Str, more: MoreStaves) -> Bool {
  state.scores.row(id) is some(score)
    and score.released is none
    and state.corrections.row((id, correction_id)) is some(correction)
    and (every staff in more.staves { staff <= score.staves.size })
    and (every on in correction.staves { not more.staves.has(on.staff) })
    and correction.finding.raised.revision <= more.revision <= score.revision
    and every revision: Int {
      if revision > more.revision and state.history.row((id, revision)) is some(event) {
        not event.cuts(correction.finding.anchor)
      }
    }
}

fn extend_correction(edit state: State, tx: Tx, id: Str, correction_id: Str, more: MoreStaves) {
  claim succeeds == can_extend(old state, id, correction_id, more)

  // The event is what was asked for, and the rules hold the correction to the event.
  claim if succeeds {
    audit.new_event(old state, state, id) is some(event)
      and event.seen == more.revision
      and event.change is :extended(told)
      and told.correction == correction_id
      and told.note == more.note
      and every staff: StaffNumber { told.staves.has(staff) == more.staves.has(staff) }
  }

  var score = state.score_to_change(id), correction = state.correction(id, correction_id)
  score.check_seen(more.revision, correction.finding.raised.revision)
  check_no_bars_lost(state, id, correction, more.revision)
  staves = more.staves.sorted()
  spec earlier = score
  spec was = correction
  score.touch_staves(staves)
  correction.extend(staves, score.revision)

  // For the rules' proofs: the added staves are the event's, and their parts are touched.
  prove every at in 1..staves.size { staves[at - 1] < staves[at] }
  prove correction.staves.size > 1
  prove every on in correction.staves {
    if staves.has(on.staff) {
      was.progress_on(on.staff) is none and on.status is :open and on.changed_in == score.revision
    } else {
      was.staves.has(on) and was.progress_on(on.staff) == on
    }
  }

  prove every on in correction.staves {
    every part in score.parts {
      if staves.has(on.staff) and part.staves.has(on.staff) {
        part.agreement is none and part.changed_in == score.revision
      }
    }
  }

  prove every at, part in score.parts {
    part.staves == earlier.parts[at].staves
      and (part.changed_in == score.revision or part.changed_in == earlier.parts[at].changed_in)
      and (part.agreement is none or part.agreement == earlier.parts[at].agreement)
  }

  extension = Extension { correction: correction_id, staves, note: more.note }
  state.corrections.put((id, correction_id), correction)
  state.record(tx, id, score, :extended(extension), more.revision)
}

fn check_no_bars_lost(state: State, id: Str, correction: Correction, seen: Revision) {
  if state.cut_after(id, correction.finding.anchor, seen) is some(revision) {
    fail error.conflict("it lost bars in revision {revision}, so look again", code: "stale")
  }
}

data StepTaken is Json { revision: Revision, staves: StaffList? = none, note: Remark? = none }

fn take_step(
  caller: SignedIn<Text>,
  request: Request,
  id: Str,
  correction_id: Str,
  step: Step,
  taken: StepTaken,
) -> Response {
  database.write(request, caller, (state, tx) => {
    access.permit(state, tx, action_for(step))
    step_correction(edit state, tx, id, correction_id, step, taken)
    http.json_of(200, views.find_correction(state, id, correction_id))
  })
}

table action_for(step: Step) -> access.Action {
  :resolve => :resolve
  :close   => :close
  :reopen  => :reopen
}

spec fn staves_can_step(correction: Correction, step: Step, taken: StepTaken) -> Bool {
  if taken.staves is some(named) {
    (every staff in named {
      any on in correction.staves { on.staff == staff }
    })
      and every on in correction.staves {
        if named.has(on.staff) { on.can_take(step) and on.changed_in <= taken.revision }
      }
  } else {
    (any on in correction.staves { on.can_take(step) })
      and every on in correction.staves { on.changed_in <= taken.revision }
  }
}

spec fn can_step(state: State, id: Str, correction_id: Str, step: Step, taken: StepTaken) -> Bool {
  state.scores.row(id) is some(score)
    and score.released is none
    and state.corrections.row((id, correction_id)) is some(correction)
    and staves_can_step(correction, step, taken)
    and (every on in correction.staves {
      if on.can_take(step) and (taken.staves?.has(on.staff) else true) {
        on.staff <= score.staves.size
      }
    })
    and correction.finding.raised.revision <= taken.revision <= score.revision
    and every revision: Int {
      if revision > taken.revision and state.history.row((id, revision)) is some(event) {
        not event.cuts(correction.finding.anchor)
      }
    }
}

fn step_correction(
  edit state: State,
  tx: Tx,
  id: Str,
  correction_id: Str,
  step: Step,
  taken: StepTaken,
) {
  claim succeeds == can_step(old state, id, correction_id, step, taken)

  // The event is what was asked for, and the rules hold the correction to the event.
  claim if succeeds {
    audit.new_event(old state, state, id) is some(event)
      and event.seen == taken.revision
      and (step, event.change) is (:resolve, :resolved(told))
        | (:close, :closed(told))
        | (:reopen, :reopened(told))
      and told.correction == correction_id
      and told.note == taken.note
      and (old state).corrections.row((id, correction_id)) is some(was)
      and every on in was.staves {
        event.change.is_on(on.staff) == (taken.staves?.has(on.staff) else on.can_take(step))
      }
  }

  var score = state.score_to_change(id), correction = state.correction(id, correction_id)
  score.check_seen(taken.revision, correction.changed_in(taken.staves))
  check_no_bars_lost(state, id, correction, taken.revision)
  staves = correction.staves_for(step, taken.staves)
  score.touch_staves(staves)
  correction.take_step(step, staves, score.revision)
  handling = Handling {
    correction: correction_id,
    staves: correction.listing(staves),
    note: taken.note,
  }

  change: Change = match step {
    :resolve => :resolved(handling)
    :close => :closed(handling)
    :reopen => :reopened(handling)
  }

  // For the rules' proofs: the event is on just the staves that took the step.
  prove every staff in staves {
    any on in correction.staves { on.staff == staff }
  }

  prove every on in correction.staves { change.is_on(on.staff) == staves.has(on.staff) }
  state.corrections.put((id, correction_id), correction)
  state.record(tx, id, score, change, taken.revision)
}

fn show_history(
  _: SignedIn<Text>,
  request: Request,
  id: Str,
  correction_id: Str,
  sent: Later<Paging>,
) -> Page<EventView> {
  paging = query.read_strict(request, sent)
  database.read(request, state => {
    _ = state.correction(id, correction_id)
    events = state.history.all_with_key(it => it.correction, correction_id)
    page = events.page(
      paging.from,
      paging.limit,
      ((_, revision), event) => views.event_view(state, revision, event),
    )
    Page { items: page.items, next: page.next }
  })
}

fn show(_: SignedIn<Text>, request: Request, id: Str, correction_id: Str) -> CorrectionView {
  database.read(request, state => views.find_correction(state, id, correction_id))
}

data Wanted is http.Query {
  part: PartNumber? = none,
  staff: StaffNumber? = none,
  status: List<Status> = [],
  from: Text = "",
  limit: PageSize = 50,
}

// `in_part` is the staves of the part that's wanted, if one is.
fn Wanted.passes(self, on: Progress, in_part: BitSet?) -> Bool {
  if in_part is some(staves) and not staves.has(on.staff) { return false }
  if @staff is some(staff) and staff != on.staff { return false }
  @status.is_empty() or @status.has(on.status)
}

fn list(_: SignedIn<Text>, request: Request, id: Str, sent: Later<Wanted>) -> Page<CorrectionView> {
  wanted = query.read_strict(request, sent)
  database.read(request, state => {
    score = state.score(id)
    bars = state.bars_of(id)
    in_part = if wanted.part is some(number) { some(score.part(number).staff_set()) } else { none }
    if wanted.staff is some(staff) { score.check_staff(staff) }
    page = state.corrections.all()
      .under(id)
      .page(wanted.from, wanted.limit, ((_, correction_id), correction) => {
        if not correction.staves.any(on => wanted.passes(on, in_part)) { return none }
        views.correction_view(state, score, bars, correction_id, correction)
      })

    Page { items: page.items, next: page.next }
  })
}
