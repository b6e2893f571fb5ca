import ./bars { Bars }

test "a deletion that was saved without its bars is taken to have cut every correction" {
  span = Span { first: 1, last: 1 }
  anchor = Bars(10).pin(4, 6)
  expect Event { by: "eno", at: Moment.epoch(), change: :bars_deleted(span) }.cuts(anchor)
  expect not Event { by: "eno", at: Moment.epoch(), change: :bars_inserted(span) }.cuts(anchor)
}
