// Facts that a route states by `prove` before it saves a correction, since the proofs of the rules
// can't find them unaided. Nothing here runs, and none of it is a rule.
import ./correction { Correction }
import ./history { Change }
import ./score { Score, StaffNumber }

// The event, the correction and the parts that were touched since `earlier` are all on these
// staves.
pub spec fn are_all_on(
  staves: [StaffNumber],
  change: Change,
  correction: Correction,
  earlier: Score,
  score: Score,
) -> Bool {
  (every at in 1..staves.size { staves[at - 1] < staves[at] })
    and (every staff in staves {
      any on in correction.staves { on.staff == staff }
    })
    and (every on in correction.staves { change.is_on(on.staff) == staves.has(on.staff) })
    and (every on in correction.staves {
      every part in score.parts {
        if staves.has(on.staff) and part.staves.has(on.staff) {
          part.agreement is none and part.changed_in == score.revision
        }
      }
    })
    and score.parts.size == earlier.parts.size
    and every at, part in score.parts {
      part.staves == earlier.parts[at].staves
        and (part.changed_in == score.revision or part.changed_in == earlier.parts[at].changed_in)
        and (part.agreement is none or part.agreement == earlier.parts[at].agreement)
    }
}

// These staves are new and open, and the rest are as they were.
pub spec fn has_gained(
  was: Correction,
  now: Correction,
  staves: [StaffNumber],
  revision: Int,
) -> Bool {
  now.staves.size > 1 and every on in now.staves {
    if staves.has(on.staff) {
      was.progress_on(on.staff) is none and on.status is :open and on.changed_in == revision
    } else {
      was.staves.has(on) and was.progress_on(on.staff) == on
    }
  }
}

// No part that's still agreed has gained an unclosed staff.
pub spec fn spares_agreed_parts(was: Correction, now: Correction, score: Score) -> Bool {
  every part in score.parts {
    if part.agreement is not none and (was.status() is :closed or was.is_closed_on(part.staves)) {
      now.is_closed_on(part.staves)
    }
  }
}
