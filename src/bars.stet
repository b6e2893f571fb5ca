// A score's bars, and the anchors that hold corrections to them.
//
// A bar's number changes whenever bars are inserted or deleted before it, so an anchor doesn't keep
// numbers. Each bar has an id that never changes and is never used again. An anchor keeps those,
// and its numbers are worked out when it's shown.
import error
import server/store
import ./spans { covers, Span }

pub const max_bars = 10_000

pub type BarNumber = Int where 1 <= it <= max_bars
pub type BarCount = Int where 1 <= it <= max_bars

// Bar n's id is `ids[n - 1]`.
pub type Bars { ids: List<Int>, next_id: Int }
  claim every method {
    if (old self).is_sound() { @is_sound() }
  }

pub Bars is store.Row, Equal

pub type Anchor { ids: List<Span> }
pub Anchor is store.Row, Equal

pub spec fn Anchor.overlaps(self, other: Anchor) -> Bool {
  any id: Int { covers(@ids, id) and covers(other.ids, id) }
}

// An anchor's ids in order, for comparing it with many others. An anchor may have a span for each
// of its bars, so comparing every pair of spans would be too slow.
pub type SortedAnchor { ids: List<Int> }
  claim @ids.is_sorted()

pub fn Anchor.sorted(self) -> SortedAnchor {
  claim every id: Int { result.ids.has(id) == covers(@ids, id) }

  SortedAnchor { ids: spans.numbers_in(@ids).keys().sorted() }
}

pub fn SortedAnchor.overlaps(self, other: Anchor) -> Bool {
  claim result == any id: Int { @ids.has(id) and covers(other.ids, id) }

  for span in other.ids {
    at = @ids.partition_point(id => id < span.first)
    if at < @ids.size and @ids[at] <= span.last { return true }
  }

  false
}

// No two bars share an id, and new ids are unused. It isn't a claim of the type, because the store
// would then compare every pair of bars in each row that it reads.
pub spec fn Bars.is_sound(self) -> Bool {
  @ids.all_distinct(id => id) and every id in @ids { id < @next_id }
}

// Whether the anchor could have been pinned to these bars, now or earlier.
pub spec fn Bars.knows(self, anchor: Anchor) -> Bool {
  every span in anchor.ids { span.last < @next_id }
}

// Whether the anchor points at the bar that has this number now.
pub spec fn Bars.points_at(self, anchor: Anchor, number: Int) -> Bool {
  1 <= number <= @ids.size and covers(anchor.ids, @ids[number - 1])
}

pub fn Bars.new(count: BarCount) -> Bars {
  claim result.count() == count and result.is_sound()

  Bars { ids: List.filled_by(count, i => i), next_id: count }
}

pub fn Bars.count(self) -> Size { @ids.size }

fn Bars.no_such_bars(self) -> error.Error {
  error.bad_request("the score's bars run from 1 to {@count()}", code: "no_such_bars")
}

pub fn Bars.pin(self, first: BarNumber, last: BarNumber) -> Anchor {
  claim succeeds == (first <= last <= @count())
  claim if succeeds and @is_sound() {
    @knows(result) and every number: Int { @points_at(result, number) == (first <= number <= last) }
  }

  error.check(first <= last, "first_bar is after last_bar", code: "no_such_bars")
  if last > @count() { fail @no_such_bars() }
  Anchor { ids: spans.spans_of(@ids[first - 1..last]) }
}

// Returns the numbers that the anchor's bars have now. There's a gap where bars were inserted among
// them, and there are none if they've all been deleted.
pub fn Bars.locate(self, anchor: Anchor) -> List<Span> {
  claim every number: Int { covers(result, number) == @points_at(anchor, number) }

  pinned = spans.numbers_in(anchor.ids)
  var numbers = List<Int>()
  for at, id in @ids {
    invariant every number: Int {
      numbers.has(number) == (number <= at and @points_at(anchor, number))
    }

    if pinned.has(id) { numbers.push(at + 1) }
  }

  spans.spans_of(numbers)
}

// Inserts `count` bars, the first of which is numbered `at`.
pub fn Bars.insert(edit self, at: BarNumber, count: BarCount) {
  claim succeeds == (at <= old @count() + 1 and old @count() + count <= max_bars)
  claim if succeeds { @count() == old @count() + count } else { self == old self }

  // Every anchor follows its own bars, and points at none of the new ones.
  claim every anchor: Anchor {
    if succeeds and (old self).knows(anchor) {
      @knows(anchor) and every number: Int {
        @points_at(anchor, number)
          == if number < at {
            (old self).points_at(anchor, number)
          } else {
            number >= at + count and (old self).points_at(anchor, number - count)
          }
      }
    }
  }

  if at > @count() + 1 { fail @no_such_bars() }
  if @count() + count > max_bars {
    fail error.conflict("a score has at most {max_bars} bars", code: "too_many_bars")
  }

  later = @ids.split_off(at - 1)
  @ids.append(List.filled_by(count, i => @next_id + i))
  @ids.append(later)
  @next_id += count
}

// Deletes `count` bars, starting with the one that's numbered `at`.
pub fn Bars.delete(edit self, at: BarNumber, count: BarCount) {
  claim succeeds == (at + count - 1 <= old @count() and count < old @count())
  claim if succeeds { @count() == old @count() - count } else { self == old self }

  // Every anchor follows the bars that it has left, and doesn't slide onto their neighbors.
  claim every anchor: Anchor {
    if succeeds and (old self).knows(anchor) {
      @knows(anchor) and every number: Int {
        @points_at(anchor, number)
          == (old self).points_at(anchor, if number < at { number } else { number + count })
      }
    }
  }

  if at + count - 1 > @count() { fail @no_such_bars() }
  if count == @count() {
    fail error.conflict("a score needs at least one bar", code: "no_bars_left")
  }

  @ids.remove_range(at - 1, at - 1 + count)
}

// The rest are for `State.rules`, which checks what a route saves without trusting the code above.

// Whether these are the earlier bars in the same order, with the next unused ids at `span`.
pub fn Bars.is_insertion_into(self, was: Bars, span: Span) -> Bool {
  claim if result and was.is_sound() { @is_sound() }

  1 <= span.first <= span.last <= @count()
    and @count() == was.count() + span.size()
    and @next_id == was.next_id + span.size()
    and every at, id in @ids {
      if at + 1 < span.first {
        id == was.ids[at]
      } else if at + 1 > span.last {
        id == was.ids[at - span.size()]
      } else {
        id == was.next_id + (at + 1 - span.first)
      }
    }
}

// Whether these are the earlier bars in the same order, without those that were at `span`.
pub fn Bars.is_deletion_from(self, was: Bars, span: Span) -> Bool {
  claim if result and was.is_sound() { @is_sound() }

  1 <= span.first <= span.last <= was.count()
    and @count() == was.count() - span.size()
    and @count() >= 1
    and @next_id == was.next_id
    and every at, id in @ids {
      id == was.ids[if at + 1 < span.first { at } else { at + span.size() }]
    }
}

// Whether the anchor holds the bars that are at `span`, and no others.
pub fn Bars.is_pinned_to(self, anchor: Anchor, span: Span) -> Bool {
  claim if result and @is_sound() {
    every number: Int {
      @points_at(anchor, number) == (span.first <= number <= span.last)
    }
  }

  if not (1 <= span.first <= span.last <= @count()) { return false }
  pinned = spans.numbers_in(anchor.ids)
  wanted = Set.of(@ids[span.first - 1..span.last])
  pinned.has_all(wanted) and wanted.has_all(pinned)
}
