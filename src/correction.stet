// A correction, and the steps from raising it to closing it.
import json { Json }
import unicode
import ./bars { Anchor }
import ./history { Stamp }
import ./score { StaffNumber }
import ./spans { Span }

pub type Remark = Text
  where not unicode.trim(it).is_empty() and it.char_count() <= 4_000, "must be 1 to 4000 characters"

pub type Status = open | resolved | closed
pub Status is Json

// What a proofreader found, and where. None of it changes afterward.
pub data Finding {
  staff: StaffNumber,
  anchor: Anchor,
  text: Remark,
  raised: Stamp,
  original_bars: Span,  // as they were numbered when it was raised
}

pub data Correction { finding: Finding, status: Status = :open }
