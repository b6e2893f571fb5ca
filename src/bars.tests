fn Bars.shown(self, anchor: Anchor) -> Text {
  @locate(anchor).map(span => "{span.first}-{span.last}").join(" ")
}

// Where bars 4 to 6 of ten are after an edit, or the code that the edit is refused with.
fn moved(make_edit: fn(edit Bars) fails error.Error) -> Text {
  var bars = Bars(10)
  anchor = bars.pin(4, 6)
  make_edit(edit bars) catch e { return e.client_code() }
  bars.shown(anchor)
}

expect moved(bars => bars.insert(1, 2)) == "6-8"
expect moved(bars => bars.insert(4, 2)) == "6-8"
expect moved(bars => bars.insert(5, 2)) == "4-4 7-8"
expect moved(bars => bars.insert(6, 2)) == "4-5 8-8"
expect moved(bars => bars.insert(7, 2)) == "4-6"
expect moved(bars => bars.insert(11, 2)) == "4-6"
expect moved(bars => bars.insert(12, 2)) == "no_such_bars"
expect moved(bars => bars.insert(1, max_bars - 9)) == "too_many_bars"

expect moved(bars => bars.delete(1, 3)) == "1-3"
expect moved(bars => bars.delete(3, 2)) == "3-4"
expect moved(bars => bars.delete(5, 1)) == "4-5"
expect moved(bars => bars.delete(7, 4)) == "4-6"
expect moved(bars => bars.delete(4, 3)) == ""
expect moved(bars => bars.delete(7, 5)) == "no_such_bars"
expect moved(bars => bars.delete(1, 10)) == "no_bars_left"

expect Bars(10).pin(10, 11) fails error.Error { status: 400, .. }
expect Bars(10).pin(5, 4) fails error.Error { status: 400, .. }

test "a refusal of bars gives a reason that's true of them" {
  numbers: List<BarNumber> = [1, 2, 3, 7, 8, 9, 10, max_bars - 1, max_bars]
  (count, first, last) = (each(numbers), each(numbers), each(numbers))
  _ = Bars(count).pin(first, last) catch e {
    message = e.public_message()
    expect e.status == 400 and e.client_code() == "no_such_bars"
    expect (message == "first_bar is after last_bar") == (first > last)
    if first <= last {
      expect message == "the score's bars run from 1 to {count}" and last > count
    }

    return
  }
}

test "new bars don't take over the anchors of the ones that they replace" {
  var bars = Bars(10)
  anchor = bars.pin(9, 10)
  bars.delete(9, 2)
  bars.insert(9, 2)
  expect bars.shown(anchor) == ""
}

test "an anchor closes up again when the bars that split it are deleted" {
  expect moved(bars => {
    bars.insert(5, 2)
    bars.delete(5, 2)
  }) == "4-6"
}

test "the rules accept no edit that reorders bars, or would let an id be used again" {
  was = Bars { ids: [0, 1, 3], next_id: 4 }
  second = Span { first: 2, last: 2 }
  expect Bars { ids: [0, 4, 1, 3], next_id: 5 }.is_insertion_into(was, second)
  for ids in [[0, 4, 3, 1], [1, 4, 0, 3], [0, 2, 1, 3], [0, 1, 1, 3]] {
    expect not Bars { ids, next_id: 5 }.is_insertion_into(was, second)
  }

  expect not Bars { ids: [0, 4, 1, 3], next_id: 3 }.is_insertion_into(was, second)
  expect Bars { ids: [0, 3], next_id: 4 }.is_deletion_from(was, second)
  expect not Bars { ids: [3, 0], next_id: 4 }.is_deletion_from(was, second)
  expect not Bars { ids: [0, 3], next_id: 3 }.is_deletion_from(was, second)
  expect not Bars { ids: [], next_id: 4 }.is_deletion_from(was, Span { first: 1, last: 3 })
}

test "the rules accept no insertion whose bars share an id, with each other or with later ones" {
  was = Bars { ids: [0, 1], next_id: 2 }
  middle = Span { first: 2, last: 3 }
  expect Bars { ids: [0, 2, 3, 1], next_id: 4 }.is_insertion_into(was, middle)
  expect not Bars { ids: [0, 2, 3, 1], next_id: each(2, 3) }.is_insertion_into(was, middle)
  expect not Bars { ids: [0, 2, 2, 1], next_id: 4 }.is_insertion_into(was, middle)
}
