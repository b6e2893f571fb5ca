// A correction, and the steps from raising it to closing it.
import error
import json { Json }
import unicode
import ./bars { Anchor }
import ./history { Revision, Stamp }
import ./score { StaffNumber }
import ./spans { Span }

pub type Remark = Text
  where not unicode.trim(it).is_empty() and it.char_count() <= 4_000, "must be 1 to 4000 characters"

pub type Status = open | resolved | closed
pub Status is Json

// What a proofreader found, and where. None of it changes afterward.
pub data Finding {
  staff: StaffNumber,
  anchor: Anchor,
  text: Remark,
  raised: Stamp,
  original_bars: Span,  // as they were numbered when it was raised
}

pub data Correction { finding: Finding, changed_in: Revision, status: Status = :open }

pub type Step = resolve | close | reopen
pub Step is Json

// None means that the step can't be taken from that status.
table status_after(step: Step, status: Status) -> Status? {
  :resolve | :open                => :resolved
  :close   | :resolved            => :closed
  :reopen  | :resolved or :closed => :open
  _        | _                    => none
}

pub fn Correction.take_step(edit self, step: Step, revision: Revision) {
  @status = status_after(step, @status)
    else fail error.conflict("can't {step} a correction that is {@status}", code: "wrong_status")

  @changed_in = revision
}
