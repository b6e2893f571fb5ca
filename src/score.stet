// A score's outline: its staves, and the parts that they make up.
import bitset { BitSet }
import error
import unicode
import ./history { Revision, Stamp }

pub const max_staves = 200
pub const max_parts = 200

pub type Name = Text
  where not unicode.trim(it).is_empty() and it.char_count() <= 200, "must be 1 to 200 characters"

// Staves and parts are numbered from 1, in the order that the editor listed them.
pub type StaffNumber = Int where 1 <= it <= max_staves
pub type PartNumber = Int where 1 <= it <= max_parts

// The staves that a request names, in any order.
pub type StaffList = List<StaffNumber>
  where not it.is_empty() and Set.of(it).size == it.size, "must list one or more different staves"

// Parts may share a staff, as two flutes often do.
pub data Part {
  name: Name,
  staves: List<StaffNumber>,
  changed_in: Revision = 1,
  agreement: Stamp? = none,
}

pub fn Part.has_staff(self, staff: Int) -> Bool { @staves.any(own => own == staff) }

// For comparing the part with many corrections.
pub fn Part.staff_set(self) -> BitSet { BitSet.of(@staves.map(staff => Size(staff))) }

// How many of these sets have one of the part's staves.
pub fn Part.count_overlapping(self, sets: [BitSet]) -> Size {
  claim (result == 0) == every staff in @staves {
    not any set in sets { set.has(staff) }
  }

  own = @staff_set()
  sets.count(set => set.has_any(own))
}

fn Part.touch(edit self, revision: Revision) {
  @changed_in = revision
  @agreement = none
}

pub data Score {
  title: Name,
  staves: List<Name>,
  parts: List<Part>,
  revision: Revision = 1,
  renumbered_in: Revision = 1,  // when bars were last inserted or deleted
  released: Stamp? = none,
}

pub fn Score.new(title: Name, staves: [Name], parts: [Part]) -> Score {
  // No staff could go to print without someone having agreed it.
  claim if succeeds {
    every staff in 1..staves.size + 1 { result.parts.any(part => part.has_staff(staff)) }
  }

  for part in parts {
    error.check(not part.staves.is_empty(), "a part needs a staff", code: "bad_parts")
    if part.staves.first_where(staff => staff > staves.size) is some(staff) {
      fail error.bad_request("there is no staff {staff}", code: "bad_parts")
    }

    has_repeat = Set.of(part.staves).size < part.staves.size
    error.check(not has_repeat, "a part lists a staff twice", code: "bad_parts")
  }

  for staff in 1..staves.size + 1 {
    if not parts.any(part => part.has_staff(staff)) {
      fail error.bad_request("staff {staff} is in no part", code: "bad_parts")
    }
  }

  Score { title, staves: copy staves, parts: copy parts }
}

pub fn Score.part(self, number: PartNumber) -> Part {
  @parts.get(number - 1) else fail error.not_found("there is no part {number}")
}

pub fn Score.check_staff(self, staff: StaffNumber) {
  error.check(staff <= @staves.size, "there is no staff {staff}", code: "no_such_staff")
}

// A request says which revision its sender has `seen`. This refuses it if what it's about has
// changed since. Changes to anything else don't matter, so that people can work side by side.
pub fn Score.check_seen(self, seen: Revision, changed_in: Revision) {
  claim succeeds == (changed_in <= seen <= @revision)

  error.check(seen <= @revision, "there is no revision {seen} yet", code: "no_such_revision")
  if changed_in > seen {
    fail error.conflict("that changed in revision {changed_in}, so look again", code: "stale")
  }
}

// Makes the next revision, for an insertion or a deletion of bars. That touches every part, since
// even a player who is resting has to count the bars.
pub fn Score.renumber(edit self, seen: Revision) {
  claim succeeds == (old @renumbered_in <= seen <= old @revision)
  claim if succeeds {
    every part in @parts { part.agreement is none and part.changed_in == @revision }
  }

  @check_seen(seen, @renumbered_in)
  @revision += 1
  @renumbered_in = @revision
  for edit part in @parts { part.touch(@revision) }
}

// Makes the next revision, for a change to a correction on these staves.
pub fn Score.touch_staves(edit self, staves: [StaffNumber]) {
  claim succeeds == every staff in staves { staff <= @staves.size }

  // It cancels the agreement on the parts that have one of these staves, and on no others.
  claim @parts.size == old @parts.size
  claim if succeeds {
    every at, was in old @parts {
      @parts[at]
        == if staves.any(staff => was.staves.has(staff)) {
          Part { ..was, changed_in: @revision, agreement: none }
        } else {
          was
        }
    }
  }

  for staff in staves { @check_staff(staff) }
  @revision += 1
  for edit part in @parts {
    if staves.any(staff => part.has_staff(staff)) { part.touch(@revision) }
  }
}

// Makes the next revision, in which this part is agreed.
pub fn Score.agree(edit self, number: PartNumber, seen: Revision, by: Str, at: Moment) {
  claim succeeds
    == ((old @parts).get(number - 1) is some(was)
      and was.agreement is none
      and was.changed_in <= seen <= old @revision)
  claim @parts.size == old @parts.size
  claim if succeeds { @parts[number - 1].agreement is not none }
  claim every i, was in old @parts {
    if i != number - 1 { @parts[i] == was }
  }

  part = @part(number)
  @check_seen(seen, part.changed_in)
  if part.agreement is not none {
    fail error.conflict("part {number} is already agreed", code: "already_agreed")
  }

  @revision += 1
  @parts[number - 1].agreement = Stamp { revision: @revision, by, at }
}

// Makes the last revision.
pub fn Score.release(edit self, by: Str, at: Moment) {
  if @parts.find_where(part => part.agreement is none) is some(index) {
    fail error.conflict("part {index + 1} isn't agreed", code: "parts_not_agreed")
  }

  @revision += 1
  @released = Stamp { revision: @revision, by, at }
}

// The numbers of the parts that were agreed in an earlier revision, and aren't now.
pub fn Score.canceled_since(self, earlier: Score) -> List<Int> {
  claim every i in 1..result.size { result[i - 1] < result[i] }
  claim every number in result { 1 <= number <= earlier.parts.size }
  claim every at, was in earlier.parts {
    result.has(at + 1) == (was.agreement is not none and @parts.get(at)?.agreement is none)
  }

  var numbers = List<Int>()
  for at, was in earlier.parts {
    invariant every number in numbers { 1 <= number <= at }

    if was.agreement is not none and @parts[at].agreement is none { numbers.push(at + 1) }
  }

  numbers
}
