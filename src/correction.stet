// A correction, and the steps from raising it to closing it.
import bitset { BitSet }
import error
import json { Json }
import unicode
import server/store
import ./bars { Anchor }
import ./history { Revision, Stamp }
import ./score { StaffList, StaffNumber }
import ./spans { Span }

pub type Remark = Text
  where not unicode.trim(it).is_empty() and it.char_count() <= 4_000, "must be 1 to 4000 characters"

pub type Status = open | resolved | closed
pub Status is Json

// What a proofreader found, and in which bars. None of it changes afterward.
pub data Finding {
  anchor: Anchor,
  text: Remark,
  raised: Stamp,
  original_bars: Span,  // as they were numbered when it was raised
}

// How far a correction has come on one of its staves.
pub data Progress { staff: StaffNumber, changed_in: Revision, status: Status = :open }

pub type ProgressByStaff = List<Progress>
  where not it.is_empty() and every at in 1..it.size { it[at - 1].staff < it[at].staff }

pub data Correction { finding: Finding, staves: ProgressByStaff }

// The staves have to be in ascending order.
pub fn Correction.new(take finding: Finding, staves: [StaffNumber]) -> Correction {
  claim result.finding == finding
  claim result.staves.size == staves.size
  claim every at, staff in staves { result.staves[at].staff == staff }
  claim every on in result.staves {
    staves.has(on.staff) and on.status is :open and on.changed_in == finding.raised.revision
  }

  changed_in = finding.raised.revision
  Correction { finding, staves: staves.map(staff => Progress { staff, changed_in }) }
}

pub fn Correction.lowest_staff(self) -> StaffNumber { @staves[0].staff }

// None means that the correction isn't on that staff.
pub fn Correction.progress_on(self, staff: StaffNumber) -> Progress? {
  claim if result is some(found) { found.staff == staff and @staves.has(found) }
  claim every on in @staves {
    if on.staff == staff { result == on }
  }

  @staves.first_where(on => on.staff == staff)
}

// The status of the staff that's furthest behind.
pub fn Correction.status(self) -> Status {
  claim (result is :open) == any on in @staves { on.status is :open }
  claim (result is :closed) == every on in @staves { on.status is :closed }

  if @staves.any(on => on.status is :open) { return :open }
  if @staves.any(on => on.status is :resolved) { :resolved } else { :closed }
}

pub spec fn Correction.is_closed_on(self, staves: [StaffNumber]) -> Bool {
  every on in @staves { on.status is :closed or not staves.has(on.staff) }
}

pub fn Correction.unclosed_staves(self) -> BitSet {
  claim every staff: Int {
    result.has(staff) == any on in @staves { on.staff == staff and on.status is not :closed }
  }

  var unclosed = BitSet()
  for on in @staves {
    if on.status is not :closed { unclosed.add(on.staff) }
  }

  unclosed
}

// The `staves` of an event in which these were raised or took a step. It's left out while the
// correction has just one, and `Change.is_on` makes up for that. An extension always leaves it with
// several, so its event and all that follow have their lists.
pub fn Correction.listing(self, staves: [StaffNumber]) -> List<StaffNumber>? {
  if @staves.size > 1 { some(copy staves) } else { none }
}

// Adds these staves, open, or fails if it already has one of them. They have to be different.
pub fn Correction.extend(edit self, staves: [StaffNumber], revision: Revision) {
  claim succeeds == every was in old @staves { not staves.has(was.staff) }
  claim if succeeds { @staves.size == old @staves.size + staves.size }
  claim if succeeds {
    (every was in old @staves { @staves.has(was) })
      and (every staff in staves {
        any on in @staves { on.staff == staff }
      })
      and every on in @staves {
        if staves.has(on.staff) {
          on.status is :open and on.changed_in == revision
        } else {
          (old @staves).has(on)
        }
      }
  }

  if staves.first_where(staff => @progress_on(staff) is not none) is some(own) {
    fail error.conflict("the correction is already on staff {own}", code: "already_on_staff")
  }

  added = staves.map(staff => Progress { staff, changed_in: revision })

  // allow(slow-guard): checking the order of at most 200 staves costs less than sorting them.
  @staves = (@staves + added).sorted_by(on => on.staff)
}

pub type Step = resolve | close | reopen
pub Step is Json

// None means that the step can't be taken from that status.
table status_after(step: Step, status: Status) -> Status? {
  :resolve | :open                => :resolved
  :close   | :resolved            => :closed
  :reopen  | :resolved or :closed => :open
  _        | _                    => none
}

pub spec fn Progress.can_take(self, step: Step) -> Bool {
  (step, @status) is (:resolve, :open) | (:close, :resolved) | (:reopen, :resolved | :closed)
}

// When it was raised, or when one of the named staves was last added by an extension or took a
// step. With none named, all count.
pub fn Correction.changed_in(self, named: StaffList?) -> Revision {
  claim every seen: Int {
    (result <= seen)
      == (@finding.raised.revision <= seen and every on in @staves {
        if named?.has(on.staff) else true { on.changed_in <= seen }
      })
  }

  var latest = @finding.raised.revision
  for on in @staves {
    if named?.has(on.staff) else true { latest = max(latest, on.changed_in) }
  }

  latest
}

// The staves that are to take a step, in ascending order: those that are named, or else all that
// can.
pub fn Correction.staves_for(self, step: Step, named: StaffList?) -> List<StaffNumber> {
  claim succeeds
    == if named is some(staves) {
      (every staff in staves {
        any on in @staves { on.staff == staff }
      })
        and every on in @staves {
          if staves.has(on.staff) { on.can_take(step) }
        }
    } else {
      any on in @staves { on.can_take(step) }
    }

  claim if succeeds {
    not result.is_empty()
      and (every at in 1..result.size { result[at - 1] < result[at] })
      and (every staff in result {
        any on in @staves { on.staff == staff }
      })
      and every on in @staves {
        result.has(on.staff) == (named?.has(on.staff) else on.can_take(step))
      }
  }

  if named is some(staves)
      and staves.first_where(staff => not @staves.any(on => on.staff == staff)) is some(stray) {
    fail error.bad_request("the correction isn't on staff {stray}", code: "no_such_staff")
  }

  var chosen = List<StaffNumber>()
  for on in @staves {
    if not (named?.has(on.staff) else true) { continue }
    if status_after(step, on.status) is not none {
      chosen.push(on.staff)
    } else if named is not none {
      fail error.conflict(
        "can't {step} a correction that is {on.status} on staff {on.staff}",
        code: "wrong_status",
      )
    }
  }

  if chosen.is_empty() {
    fail error.conflict("can't {step} a correction that is {@status()}", code: "wrong_status")
  }

  chosen
}

// The staves have to come from `staves_for`.
pub fn Correction.take_step(edit self, step: Step, staves: [StaffNumber], revision: Revision) {
  claim @staves.size == old @staves.size
  claim every at, was in old @staves {
    if staves.has(was.staff) {
      @staves[at].staff == was.staff
        and @staves[at].changed_in == revision
        and status_after(step, was.status) == @staves[at].status
    } else {
      @staves[at] == was
    }
  }

  @staves = @staves.map(on => {
    if not staves.has(on.staff) { return on }
    status = status_after(step, on.status) else panic("each of the staves can take the step")
    Progress { staff: on.staff, changed_in: revision, status }
  })
}

pub Correction is store.Row {
  version = 2

  fn upgrade(take old: CorrectionV1) -> Correction {
    FindingV1 { staff, anchor, text, raised, original_bars } = take old.finding
    Correction {
      finding: Finding { anchor, text, raised, original_bars },
      staves: [Progress { staff, changed_in: old.changed_in, status: old.status }],
    }
  }
}

// A correction as it was saved when each had just one staff.
data CorrectionV1 { finding: FindingV1, changed_in: Revision, status: Status = :open }
pub CorrectionV1 is store.Row

data FindingV1 {
  staff: StaffNumber,
  anchor: Anchor,
  text: Remark,
  raised: Stamp,
  original_bars: Span,
}
